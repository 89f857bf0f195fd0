import test_tabs { BrowserTab, css, open_tab, wait }
import ./readings { blanks_in, refusals, rows_of, standings, state_in_book }
import ./steps {
  behind_the_back_of, choose_for, copy_by_file, count, cover, delete_order, enter, send, sent_tab,
}

with test_tabs

const sorted = "Dinner plate out of sorting in run 1"
const fired = "Dinner plate out of firing 1 in run 1"

test "a make-up run takes counts too, and can fall short in turn" {
  tab = sent_tab()
  count(tab, 1, "Dinner plate", [("sorting", 56), ("firing 1", 47)])
  expect standings(tab)[0] == "Dinner plate | 48 | 44 | 0 | 4 | 0"
  expect state_in_book(tab, 1001) == "Short"
  tab.click("Start a make-up run")
  expect blanks_in(tab, 2) == ["Dinner plate × 9"] and state_in_book(tab, 1001) == "In the shop"
  expect standings(tab)[0] == "Dinner plate | 48 | 48 | 0 | 0 | 0"

  count(tab, 1, "Dinner plate", [("firing 2", 47), ("firing 3", 47), ("inspection", 46)])
  expect standings(tab)[0] == "Dinner plate | 48 | 50 | 46 | 0 | 2"
  count(tab, 2, "Dinner plate", [("sorting", 9), ("firing 1", 3)])
  expect standings(tab)[0] == "Dinner plate | 48 | 46 | 46 | 2 | 0"
  tab.click("Start a make-up run")
  expect blanks_in(tab, 3) == ["Dinner plate × 7"]
  expect tab.texts(css("[aria-label^='Run '] header button")) == ["Cancel run 3"]
  tab.click("Cancel run 3")
  expect tab.is_disabled("Cancel run 2")
  tab.click("Start a make-up run")
  expect blanks_in(tab, 3) == ["Dinner plate × 7"]
}

test "a firing that a piece stays out of takes no count" {
  tab = sent_tab()
  count(tab, 1, "Saucer", [("sorting", 28), ("firing 1", 26), ("firing 3", 20)])
  expect rows_of(tab, "[aria-label='Run 1']")[3] == "Saucer | 29 |  |  | stays out |  | "
  expect not tab.is_visible("Saucer out of firing 2 in run 1")
  expect standings(tab)[3] == "Saucer | 24 | 19 | 0 | 5 | 0"
}

test "a 0 ends a piece's run" {
  tab = sent_tab()
  count(tab, 1, "Teacup", [("sorting", 29), ("firing 1", 0)])
  expect rows_of(tab, "[aria-label='Run 1']")[2].ends_with("| none left | none left | none left")
  expect standings(tab)[2] == "Teacup | 24 | 0 | 0 | 24 | 0"
  count(tab, 1, "Teacup", [("firing 1", 27), ("firing 2", 26)])
  expect standings(tab)[2] == "Teacup | 24 | 24 | 0 | 0 | 0"
}

// Gives the message about this field, once it's seen to have kept its figure.
fn refusal(tab: BrowserTab, field: Str, typed: Str) -> List<Text> {
  before = tab.value(field)
  enter(tab, field, typed)
  wait(2s)
  expect tab.value(field) == before
  refusals(tab).filter_map(text => text.strip_prefix("{field} ").map(rest => Text(rest)))
}

test "a count that breaks a rule is refused, and the clerk is told the rule" {
  tab = sent_tab()
  expect refusal(tab, fired, "50") == ["was left empty. Enter the count before it first."]
  for wrong in ["58", "55.5", "−1", "-1", "55%", "99999999999999999999"] {
    expect refusal(tab, sorted, wrong) == ["was left empty. Enter a whole number, from 0 to 57."]
  }

  enter(tab, sorted, "55")
  expect refusal(tab, fired, "56") == ["was left empty. Enter a whole number, from 0 to 55."]
  enter(tab, fired, "52")
  expect refusal(tab, sorted, "") == ["was left at 55. Only the last count can be cleared."]
  expect refusal(tab, sorted, "51") == ["was left at 55. Enter a whole number, from 52 to 57."]
  expect refusal(tab, fired, "a few") == ["was left at 52. Enter a whole number, from 0 to 55."]
  enter(tab, sorted, "57")
  expect tab.value(sorted) == "57" and standings(tab)[0] == "Dinner plate | 48 | 48 | 0 | 0 | 0"

  for field in [fired, sorted] {
    expect tab.is_disabled("Cancel run 1")
    enter(tab, field, "")
  }

  wait(2s)
  expect refusals(tab).is_empty() and not tab.is_disabled("Cancel run 1")
}

test "Tab enters a count and goes on to the next stage" {
  tab = sent_tab()
  tab.type(sorted, "55")
  tab.press("tab")
  expect tab.is_focused(fired) and not tab.is_disabled("Undo") and tab.is_disabled("Cancel run 1")
}

test "an order is completed, and its counts follow Undo, a reload and a file, but not a repeat" {
  packed: List<Text> = [
    "Dinner plate | 120 | 120 | 120 | 0 | 0",
    "Side plate | 120 | 123 | 123 | 0 | 3",
  ]
  tab = open_tab("/")
  tab.click("See one that the kiln would ruin")
  tab.click("Shop")
  expect tab.is_disabled("Send to the shop")
  tab.click("Keep Blue trellis clear of Gold garland")
  wait(1s)
  tab.click("Send to the shop")
  count(tab, 1, "Dinner plate", [
    ("sorting", 132), ("firing 1", 125), ("firing 2", 122), ("inspection", 120),
  ])
  count(tab, 1, "Side plate", [
    ("sorting", 135), ("firing 1", 130), ("firing 2", 125), ("inspection", 123),
  ])
  expect standings(tab) == packed and state_in_book(tab, 1002) == "Complete"
  tab.click("Undo")
  expect tab.value("Side plate out of inspection in run 1") == ""
  expect tab.value("Side plate out of firing 2 in run 1") == "125"
  expect state_in_book(tab, 1002) == "In the shop"
  tab.click("Redo")
  tab.reload()
  expect standings(tab) == packed and tab.value("Dinner plate out of firing 1 in run 1") == "125"
  copy_by_file(tab, 1002)
  expect standings(tab) == packed and tab.value("Dinner plate out of firing 1 in run 1") == "125"
  expect tab.texts(css(".serial")) == ["No. 1004"] and state_in_book(tab, 1004) == "Complete"
  choose_for(tab, 1002, "Repeat as a new order")
  enter(tab, "Sorting", "3")
  expect tab.value("Sorting") == "3.0" and state_in_book(tab, 1005) == "Ready"
}

test "a tab that has fallen behind can't cancel or undo a run that another has counted" {
  tab = sent_tab()
  saved = behind_the_back_of(tab, other => count(other, 1, "Dinner plate", [("sorting", 55)]))
  tab.click(each("Cancel run 1", "Undo"))
  expect tab.stored(:local, "order book") == saved and tab.value(sorted) == "55"
}

test "a tab that has fallen behind doesn't start a make-up run by sending the order again" {
  tab = open_tab("/")
  tab.click("Shop")
  saved = behind_the_back_of(tab, other => {
    send(other)
    enter(other, sorted, "10")
  })

  tab.click("Send to the shop")
  expect tab.stored(:local, "order book") == saved and tab.value(sorted) == "10"
}

test "a count is judged by the counts that are saved, and not by those on the screen" {
  tab = sent_tab()
  enter(tab, sorted, "55")
  _ = behind_the_back_of(tab, other => count(other, 1, "Dinner plate", [("sorting", 50)]))
  expect refusal(tab, fired, "52") == ["was left empty. Enter a whole number, from 0 to 50."]
}

test "a count for a run that another tab has cancelled is refused aloud" {
  tab = sent_tab()
  _ = behind_the_back_of(tab, other => {
    other.click("Shop")
    other.click("Cancel run 1")
  })

  enter(tab, sorted, "55")
  expect refusals(tab) == ["{sorted} wasn't entered, since that run has been cancelled."]
}

test "a long route's counts stay within the page, and its last can be reached" {
  tab = open_tab("/")
  cover(tab, "Gold scrolls", "Rosebuds")
  cover(tab, "Gold lines", "Gold scrolls")
  send(tab)
  tab.resize(800, 700)
  tab.focus("Saucer out of inspection in run 1")
  expect not tab.overflows_horizontally(css("html"))
  expect tab.bounding_box("Saucer out of inspection in run 1").x < 800.0
}

test "a count for an order that another tab has deleted is refused aloud" {
  tab = sent_tab()
  _ = behind_the_back_of(tab, other => delete_order(other, 1001))
  enter(tab, sorted, "55")
  expect refusals(tab) == ["{sorted} wasn't entered, since that run has been cancelled."]
}
