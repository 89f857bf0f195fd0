// "Wanted by", typed a key at a time. It passes through other dates on the way.
import test_tabs { BrowserTab, css, wait }
import ./reading { real_tab, refusals }

with test_tabs

// Puts the cursor in the month, and presses these keys. A > moves on, and a # deletes a part.
fn key_in(tab: BrowserTab, keys: Str) {
  tab.click("Order form")
  tab.focus("Pattern")
  tab.press("tab")
  for key in keys.chars {
    tab.press(match key {
      '>' => "right"
      '#' => "backspace"
      else => "{key}"
    })
  }
}

// Leaves the field by opening the confirmation.
fn on_confirmation(tab: BrowserTab) -> Text? {
  tab.click("Confirmation")
  wait(1s)
  tab.texts(css(".facts div"))
    .filter_map(it => it.strip_prefix("Wanted by ").map(d => Text(d)))
    .first()
}

fn on_form(tab: BrowserTab) -> Text {
  tab.click("Order form")
  tab.value("Wanted by")
}

fn refusal(left: Str) -> List<Text> {
  [
    "Wanted by was left {left}. Enter a day that's in the calendar, with all four figures of its year.",
  ]
}

test "a refused date leaves the one from before it was typed" {
  tab = real_tab()
  key_in(tab, "06152027")
  tab.click("Pattern")
  key_in(tab, ">31")
  expect on_confirmation(tab) == "June 15, 2027" and on_form(tab) == "2027-06-15"
  wait(10m)
  expect refusals(tab) == refusal("at June 15, 2027")

  key_in(tab, "011528")
  tab.click("Pattern")
  expect tab.value("Wanted by") == "2027-06-15" and on_confirmation(tab) == "June 15, 2027"
  key_in(tab, "07312027")
  expect on_confirmation(tab) == "July 31, 2027" and refusals(tab).is_empty()
  tab.click("Undo")
  expect on_confirmation(tab) == "June 15, 2027"
}
