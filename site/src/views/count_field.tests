// Going from count to count with Tab.
import test_tabs { BrowserTab }
import ./reading { count, real_tab, standings }

with test_tabs

const stages: List<Text> = ["sorting", "firing 1", "firing 2", "firing 3", "inspection"]

fn field(piece: Str, stage: Str, run: Int = 1) -> Text { "{piece} out of {stage} in run {run}" }

fn at_the_shop() -> BrowserTab {
  tab = real_tab()
  tab.click("Shop")
  tab.click("Send to the shop")
  tab
}

// Types each figure wherever the cursor is, with Tab after it.
fn key_in(tab: BrowserTab, figures: [Int]) {
  for figure in figures {
    for digit in "{figure}".chars { tab.press("{digit}") }
    tab.press("tab")
  }
}

test "once a 0 is corrected, Tab goes to the stage that it had cut off" {
  tab = at_the_shop()
  count(tab, 1, "Soup plate", [("sorting", 29), ("firing 1", 0)])
  count(tab, 1, "Teacup", [("sorting", 29)])
  tab.type(field("Soup plate", "firing 1"), "27")
  tab.press("tab")
  key_in(tab, [26])
  expect stages[..3].map(stage => tab.value(field("Soup plate", stage))) == ["29", "27", "26"]
  expect tab.value(field("Teacup", "sorting")) == "29"
  expect tab.is_focused(field("Soup plate", "firing 3"))
}

test "after a 0, Tab goes to the next piece" {
  tab = at_the_shop()
  tab.click(field("Soup plate", "sorting"))
  key_in(tab, [29, 0, 29, 27, 26, 25, 24])
  expect stages[..2].map(stage => tab.value(field("Soup plate", stage))) == ["29", "0"]
  expect stages.map(stage => tab.value(field("Teacup", stage))) == ["29", "27", "26", "25", "24"]
  expect standings(tab)[1..3]
    == ["Soup plate | 24 | 0 | 0 | 24 | 0", "Teacup | 24 | 24 | 24 | 0 | 0"]
}
