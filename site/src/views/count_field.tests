// Going from count to count with Tab.
import random
import test_tabs { BrowserTab }
import ./readings { blanks_on_card, standings }
import ./steps { count, real_tab, send, sent_tab }

with test_tabs

const stages: List<Text> = ["sorting", "firing 1", "firing 2", "firing 3", "inspection"]

fn field(piece: Str, stage: Str, run: Int = 1) -> Text { "{piece} out of {stage} in run {run}" }

// Types each figure wherever the cursor is, with Tab after it.
fn key_in(tab: BrowserTab, figures: [Int]) {
  for figure in figures {
    for digit in "{figure}".chars { tab.press("{digit}") }
    tab.press("tab")
  }
}

test "once a 0 is corrected, Tab goes to the stage that it had cut off" {
  tab = sent_tab(is_real: true)
  count(tab, 1, "Soup plate", [("sorting", 29), ("firing 1", 0)])
  count(tab, 1, "Teacup", [("sorting", 29)])
  tab.type(field("Soup plate", "firing 1"), "27")
  tab.press("tab")
  key_in(tab, [26])
  expect stages[..3].map(stage => tab.value(field("Soup plate", stage))) == ["29", "27", "26"]
  expect tab.value(field("Teacup", "sorting")) == "29"
  expect tab.is_focused(field("Soup plate", "firing 3"))
}

test "after a 0, Tab goes to the next piece" {
  tab = sent_tab(is_real: true)
  tab.click(field("Soup plate", "sorting"))
  key_in(tab, [29, 0, 29, 27, 26, 25, 24])
  expect stages[..2].map(stage => tab.value(field("Soup plate", stage))) == ["29", "0"]
  expect stages.map(stage => tab.value(field("Teacup", stage))) == ["29", "27", "26", "25", "24"]
  expect standings(tab)[1..3]
    == ["Soup plate | 24 | 0 | 0 | 24 | 0", "Teacup | 24 | 24 | 24 | 0 | 0"]
}

// Run 1's last two pieces, and then the make-up run's, in the order that they're read.
fn places() -> List<Text> {
  var all = List<Text>()
  for run in 1..=2 {
    for piece in ["Teacup", "Saucer"] {
      for stage in stages {
        if piece != "Saucer" or stage != "firing 2" { all.push(field(piece, stage, run: run)) }
      }
    }
  }

  all
}

// Both runs have a Teacup and a Saucer, and run 2 can still be cancelled.
fn with_two_runs() -> BrowserTab {
  tab = sent_tab(is_real: true)
  for piece in ["Teacup", "Saucer"] { count(tab, 1, piece, [("sorting", 9)]) }
  tab.click("Start a make-up run")
  tab
}

test "whatever is typed, Tab and Shift+Tab go to the neighbouring count as the sheet then stands" {
  set_time_limit(120s)
  (tab, all) = (with_two_runs(), places())
  var dice = random.new(u64(each(0..3)))
  for _ in 0..25 {
    // Mostly it's one of a row's first two stages, since a later one is likely to be refused.
    open = all.filter(it => it.contains("sorting") or it.contains("firing 1") or dice.below(4) == 0)
    from = open[dice.below(open.size)]
    if not tab.is_visible(from) { continue }
    at = all.find(from) else panic("it's one of them")
    is_back = dice.below(3) == 0
    tab.type(from, ["0", "0", "5", "5", "", "99"][dice.below(6)])
    if tab.value(from) == "" { tab.press("backspace") }
    tab.press(if is_back { "shift+tab" } else { "tab" })
    ahead: List<Text> = if is_back { all[..at].reversed() } else { all[at + 1..] }
    if ahead.first_where(it => tab.is_visible(it)) is some(next) { expect tab.is_focused(next) }
    if tab.is_visible("OK") { tab.click("OK") }
  }
}

test "counts go on from one run to the next, and each replaces what its field had" {
  tab = with_two_runs()
  tab.click(field("Saucer", "firing 1"))
  key_in(tab, [0, 20])
  expect tab.value(field("Teacup", "sorting", run: 2)) == "20"
  tab.type(field("Saucer", "firing 1"), "0")
  tab.press("tab")
  key_in(tab, [18])
  expect tab.value(field("Teacup", "sorting", run: 2)) == "18"
}

test "with nothing typed, Tab still reaches the button between two runs" {
  tab = with_two_runs()
  tab.press_in(field("Saucer", "inspection"), "tab")
  expect tab.is_focused("Cancel run 2")
}

test "Tab finds the next count whatever a piece is called" {
  name = `10" plate, Ann's`
  tab = real_tab()
  tab.type("Name of Dinner plate", name)
  send(tab)
  tab.click(field(name, "sorting"))
  key_in(tab, [55, 0, 29])
  expect tab.value(field("Soup plate", "sorting")) == "29"
  expect tab.is_focused(field("Soup plate", "firing 1"))
  expect standings(tab)[0] == "{name} | 48 | 0 | 0 | 48 | 0"
  tab.click("Start a make-up run")
  tab.click("Route card")
  expect blanks_on_card(tab) == "{name} × 57"
}
