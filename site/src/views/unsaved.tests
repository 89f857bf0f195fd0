import random
import test_tabs { BrowserTab, css, open_tab }
import ./steps { choose_for, enter }

with test_tabs

const fields: List<Text> = [
  "Name",
  "Heat limit for Gold lines",
  "Quantity of Teacup",
  "Sorting",
  "New piece",
  "Gold lines covers",
]

// A loss comes back with a decimal place, so it's typed with one.
fn entry(field: Str, step: Int) -> Text {
  if field == "Sorting" { "{10 + step}.0" } else { "{800 + step}" }
}

fn contents(tab: BrowserTab) -> (List<Text>, Int) {
  (fields.map(field => tab.value(field)), tab.count(css(".pieces .name")))
}

test "the browser asks before a reload just when that would lose something" {
  set_time_limit(60s)
  (tab, other) = (open_tab("/"), open_tab("/"))
  var dice = random.new(u64(each(0..16)))
  for step in 0..4 {
    field = fields[dice.below(fields.size)]
    match dice.below(6) {
      0 => tab.set_storage_full(true)
      1 => {
        tab.set_storage_full(false)
        other.type("Pattern", "{step}")
      }
      2 => tab.type(field, entry(field, step))
      else => enter(tab, field, entry(field, step))
    }
  }

  before = contents(tab)
  tab.reload()
  expect tab.browser_messages().has("Leave site?") == (contents(tab) != before)
}

test "an order that couldn't be saved can be taken away in a file, as the warning says" {
  tab = open_tab("/")
  tab.set_storage_full(true)
  tab.type("Name", "Ada")
  choose_for(tab, 1001, "Save to a file")
  expect tab.downloads()[0].text().contains("Ada") and tab.browser_messages().is_empty()
}
