// "Wanted by", typed a key at a time. It passes through other dates on the way.
import test_tabs { BrowserTab, css, wait }
import ./readings { blanks_on_card, refusals }
import ./steps { behind_the_back_of, count, delete_order, key_in_date, real_tab, sent_tab }

with test_tabs

// Leaves the field by opening the confirmation.
fn on_confirmation(tab: BrowserTab) -> Text? {
  tab.click("Confirmation")
  wait(1s)
  tab.texts(css(".facts div"))
    .filter_map(it => it.strip_prefix("Wanted by ").map(d => Text(d)))
    .first()
}

fn on_form(tab: BrowserTab) -> Text {
  tab.click("Order form")
  tab.value("Wanted by")
}

fn refusal(left: Str) -> List<Text> {
  [
    "Wanted by was left {left}. Enter a day that's in the calendar, with all four figures of its year.",
  ]
}

test "a refused date leaves the one from before it was typed" {
  set_time_limit(60s)
  tab = real_tab()
  key_in_date(tab, "06152027")
  tab.click("Pattern")
  key_in_date(tab, ">31")
  expect on_confirmation(tab) == "June 15, 2027" and on_form(tab) == "2027-06-15"
  wait(10m)
  expect refusals(tab) == refusal("at June 15, 2027")

  key_in_date(tab, "011528")
  tab.click("Pattern")
  expect tab.value("Wanted by") == "2027-06-15" and on_confirmation(tab) == "June 15, 2027"
  key_in_date(tab, "07312027")
  expect on_confirmation(tab) == "July 31, 2027" and refusals(tab).is_empty()
  tab.click("Undo")
  expect on_confirmation(tab) == "June 15, 2027"
}

// Some keys, and what the field has after them if that's a date or is empty. Each of these does the
// same over June 15, 2027 as in an empty field.
const typings: List<(Text, Text?)> = [
  ("12012026", "2026-12-01"),
  ("02292028", "2028-02-29"),
  ("02292027", none),
  ("04312027", none),
  ("0115202", none),
  ("011520277", none),
  ("0704#", none),
  ("07>#", none),
  ("#>#>#", ""),
]

test "a date that's typed and left is saved as one step, or the old one stays, with a message" {
  set_time_limit(120s)
  tab = real_tab()
  (before, left) = each(("2027-06-15", "at June 15, 2027"), ("", "empty"))
  if before != "" { key_in_date(tab, "06152027") }
  tab.click("Must be microwave safe")
  saved = tab.stored(:local, "order book")
  for at, (keys, meant) in typings {
    key_in_date(tab, keys)
    expect tab.stored(:local, "order book") == saved
    if at % 2 == 0 { tab.click("Pattern") } else { tab.press("enter") }
    wait(1s)
    expect tab.value("Wanted by") == (meant else before) and tab.count(css("input:invalid")) == 0
    expect refusals(tab) == (if meant is none { refusal(left) } else { [] })
    if (meant else before) != before {
      expect tab.stored(:local, "order book") != saved
      tab.click("Undo")
    }

    expect tab.stored(:local, "order book") == saved and tab.value("Wanted by") == before
  }
}

test "two changes of date are two steps, which the keys go through from inside the field" {
  tab = real_tab()
  for keys in ["06152027", "07312027"] {
    key_in_date(tab, keys)
    tab.press("enter")
  }

  for (key, date) in [
    ("control+z", "2027-06-15"), ("control+z", ""), ("control+shift+z", "2027-06-15"),
  ] {
    tab.press(key)
    expect tab.value("Wanted by") == date
  }
}

test "Ctrl+Z in a date that's being typed takes back only that typing" {
  set_time_limit(60s)
  tab = real_tab()
  key_in_date(tab, "06152027")
  tab.type("Name", "Ada")
  key_in_date(tab, each(">31", ">20"))
  tab.press("control+z")
  expect tab.value("Wanted by") == "2027-06-15" and tab.value("Name") == "Ada"
  expect on_confirmation(tab) == "June 15, 2027" and refusals(tab).is_empty()
}

test "a reload asks before it loses a date that's being typed, and leaves the old one" {
  tab = real_tab()
  key_in_date(tab, "06152027")
  key_in_date(tab, ">3")
  tab.reload()
  expect tab.browser_messages() == ["Leave site?"] and tab.value("Wanted by") == "2027-06-15"
}

test "a refusal stays while the cursor only passes through the field" {
  tab = real_tab()
  key_in_date(tab, "0631")
  key_in_date(tab, ">>")
  expect on_confirmation(tab) is none and refusals(tab) == refusal("empty")
}

// Opens the calendar from the field, and goes on by two days.
fn pick_later(tab: BrowserTab) {
  for key in ["space", "right", "right", "enter"] {
    tab.press(key)
    wait(1s)
  }
}

test "a date from the calendar is saved at once, and is one step however it was reached" {
  tab = real_tab()
  key_in_date(tab, "06152027")
  key_in_date(tab, "")
  pick_later(tab)
  expect (tab.stored(:local, "order book") else "").contains("2027-06-17")
  tab.click("Undo")
  expect tab.value("Wanted by") == "2027-06-15"
}

test "changes of date join into one step, until the field is left" {
  set_time_limit(60s)
  tab = real_tab()
  key_in_date(tab, "06152027")
  key_in_date(tab, "")
  pick_later(tab)
  key_in_date(tab, "")
  for _ in 0..2 { pick_later(tab) }
  tab.press("up")
  tab.press("enter")
  expect tab.value("Wanted by") == "2027-07-21"
  for date in ["2027-06-17", "2027-06-15"] {
    tab.click("Undo")
    expect tab.value("Wanted by") == date
  }
}

test "leaving the date also ends a run of typing in another field" {
  tab = real_tab()
  tab.type("Name", "A")
  key_in_date(tab, "")
  tab.type("Name", "Ada")
  tab.click("Undo")
  expect tab.value("Name") == "A"
}

test "a date for an order that another tab has deleted is refused aloud" {
  tab = real_tab()
  _ = behind_the_back_of(tab, other => delete_order(other, 1001))
  key_in_date(tab, "06152027")
  tab.press("enter")
  expect refusals(tab) == ["Wanted by wasn't changed, since that order has been deleted."]
  expect tab.value("Wanted by") == ""
}

test "a sent order's date goes on its card, and Ctrl+Z takes back that and no count" {
  set_time_limit(60s)
  tab = sent_tab(is_real: true)
  count(tab, 1, "Saucer", [("sorting", 28)])
  key_in_date(tab, "06152027")
  tab.click("Route card")
  expect tab.is_visible("Route card No. 1001, run 1")
  expect tab.texts(css(".facts div")).has("Wanted by June 15, 2027")
  expect blanks_on_card(tab) == "Dinner plate × 57, Soup plate × 30, Teacup × 30, Saucer × 29"
  tab.press("control+z")
  expect tab.texts(css(".facts dt")) == ["Customer", "Pattern", "Issued"]
  tab.click("Shop")
  expect tab.value("Saucer out of sorting in run 1") == "28"
}
