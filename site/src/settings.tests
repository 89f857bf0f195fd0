// The kiln's setting, as the form and the route card give it.
import test_tabs { BrowserTab, css, open_tab }
import ./views/readings { blanks_in, blanks_on_card, firings_on_card }
import ./views/steps { copy_by_file, count, enter, keep_blue_clear, sent_tab }

with test_tabs

// The form and the card have to agree. This leaves the card showing.
fn settings(tab: BrowserTab) -> List<Text> {
  tab.click("Order form")
  on_form = tab.texts(css(".firing h3"))
  tab.click("Route card")
  expect firings_on_card(tab) == on_form
  on_form
}

fn set_range(tab: BrowserTab, layer: Str, low: Int, high: Int) {
  tab.click("Order form")
  enter(tab, "Lowest heat for {layer}", "{low}")
  enter(tab, "Heat limit for {layer}", "{high}")
}

fn window(tab: BrowserTab, firing: Int) -> Text { tab.texts(css(".window"))[firing - 1] }

// The form and the card have to agree on these too.
fn cautions(tab: BrowserTab) -> List<Text> {
  tab.click("Order form")
  on_form = tab.texts(css(".caution"))
  tab.click("Route card")
  expect tab.texts(css(".window strong")) == on_form
  on_form
}

const usual_blanks = "Dinner plate × 57, Soup plate × 30, Teacup × 30, Saucer × 29"

test "a middle that's halfway between two steps takes the cooler" {
  tab = open_tab("/")
  expect settings(tab) == ["Firing 1 at 1040 °C", "Firing 2 at 830 °C", "Firing 3 at 760 °C"]
  expect window(tab, 3) == "The kiln must reach 740 °C, and never pass 790 °C."
  expect blanks_on_card(tab) == usual_blanks and cautions(tab).is_empty()
}

test "half a degree more takes the hotter" {
  tab = open_tab("/")
  set_range(tab, "Gold lines", 741, 790)
  expect settings(tab)[2] == "Firing 3 at 770 °C"
  expect window(tab, 3) == "The kiln must reach 741 °C, and never pass 790 °C."
  expect cautions(tab).is_empty()
}

test "the hard rate goes by the setting" {
  tab = open_tab("/")
  set_range(tab, "Mazarine ground", 970, 1020)
  expect settings(tab)[0] == "Firing 1 at 990 °C"
  expect tab.texts(css(".allowance"))[1] == "Allows 2.0% loss"
  expect blanks_on_card(tab) == "Dinner plate × 56, Soup plate × 29, Teacup × 29, Saucer × 28"
  set_range(tab, "Mazarine ground", 970, 1021)
  expect settings(tab)[0] == "Firing 1 at 1000 °C"
  expect tab.texts(css(".allowance"))[1] == "Allows 5.0% loss"
  expect blanks_on_card(tab) == usual_blanks
}

test "a setting that's close to the bottom of its window gets a caution" {
  tab = open_tab("/")
  set_range(tab, "Gold lines", 780, 790)
  expect settings(tab)[2] == "Firing 3 at 780 °C"
  expect window(tab, 3).starts_with("The kiln must reach 780 °C, and never pass 790 °C.")
  expect cautions(tab) == ["The kiln is set close to the bottom of its window."]
  set_range(tab, "Gold lines", 775, 790)
  expect settings(tab)[2] == "Firing 3 at 780 °C" and cautions(tab).is_empty()
}

test "so does one that's close to the top" {
  tab = open_tab("/")
  set_range(tab, "Gold lines", 771, 784)
  expect settings(tab)[2] == "Firing 3 at 780 °C"
  expect cautions(tab) == ["The kiln is set close to the top of its window."]
  set_range(tab, "Gold lines", 771, 785)
  expect settings(tab)[2] == "Firing 3 at 780 °C" and cautions(tab).is_empty()
}

test "a narrow window has only its own caution" {
  tab = keep_blue_clear()
  expect settings(tab) == ["Firing 1 at 1020 °C", "Firing 2 at 780 °C"]
  expect window(tab, 1) == "The kiln must reach 1000 °C, and never pass 1050 °C."
  expect cautions(tab) == ["The kiln has no room to stray in this firing."]
  expect blanks_on_card(tab) == "Dinner plate × 135, Side plate × 135"
}

test "a narrow window's caution gives the room on each side of the setting" {
  tab = open_tab("/")
  for (low, high, setting, caution) in [
    (781, 790, 790, "The kiln has little room to stray: 9 °C down and 0 °C up."),
    (780, 789, 780, "The kiln has little room to stray: 0 °C down and 9 °C up."),
    (780, 780, 780, "The kiln has no room to stray in this firing."),
    (781, 788, 784, "The kiln has little room to stray: 3 °C down and 4 °C up."),
  ] {
    set_range(tab, "Gold lines", low, high)
    expect settings(tab)[2] == "Firing 3 at {setting} °C" and cautions(tab) == [caution]
  }

  tab.click("Confirmation")
  expect tab.is_visible("Print the confirmation")
}

test "a window with no step in it is still fired within its limits" {
  tab = open_tab("/")
  set_range(tab, "Gold lines", 786, 789)
  expect settings(tab)[2] == "Firing 3 at 787 °C"
  expect window(tab, 3)
    == "The kiln must reach 786 °C, and never pass 789 °C. "
      + "The kiln has little room to stray: 1 °C down and 2 °C up."
}

test "both runs' cards have the steps, after a reload and in a copy from a file" {
  tab = sent_tab()
  count(tab, 1, "Saucer", [("sorting", 28), ("firing 1", 26), ("firing 3", 20)])
  tab.click("Start a make-up run")
  expect blanks_in(tab, 2) == ["Saucer × 9"]
  check_both_cards(tab, 1001)
  tab.reload()
  check_both_cards(tab, 1001)
  copy_by_file(tab, 1001)
  check_both_cards(tab, 1004)
}

fn check_both_cards(tab: BrowserTab, number: Int) {
  tab.click("Order form")
  tab.click("Route card")
  expect tab.is_visible("Route card No. {number}, run 2")
  expect firings_on_card(tab) == ["Firing 1 at 1040 °C", "Firing 3 at 760 °C"]
  tab.click("Run 1")
  expect firings_on_card(tab) == ["Firing 1 at 1040 °C", "Firing 2 at 830 °C", "Firing 3 at 760 °C"]
}
