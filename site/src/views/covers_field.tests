// A layer's name that's typed under Covers, and not picked from the list.
import test_tabs { BrowserTab, css, open_tab, wait }
import ./reading { firings_shown, refusals }

with test_tabs

const leaves = "Printed leaves covers"

fn type_and_leave(tab: BrowserTab, field: Str, typed: Str) {
  tab.type(field, typed)
  tab.press("tab")
}

// What the layer in this row covers, counting from 1.
fn covered(tab: BrowserTab, row: Int) -> List<Text> {
  tab.texts(css(".layer:nth-child({row}) .chip")).map(chip => Text(chip.cut_text(" ×").0))
}

fn refusal(typed: Str, layer: Str) -> Text {
  "“{typed}” isn't the full name of exactly one other layer, so no covering was added for {layer}."
}

test "a layer's full name makes the covering when the field is left" {
  tab = open_tab("/")
  type_and_leave(tab, leaves, "gold scrolls")
  expect firings_shown(tab) == [
    "Firing 1 at 1040 °C: Mazarine ground",
    "Firing 2 at 850 °C: Ivory panels",
    "Firing 3 at 780 °C: Rosebuds, Gold scrolls, Gold lines",
    "Firing 4 at 780 °C: Printed leaves, Painted roses",
  ]
  expect tab.value(leaves) == "" and tab.is_focused("Details of Painted roses")
  tab.click("Route card")
  expect tab.texts(css(".step:first-child .work p"))
    == ["Dinner plate × 59, Soup plate × 31, Teacup × 30, Saucer × 29"]

  tab.click("Undo")
  tab.click("Order form")
  expect firings_shown(tab).size == 3
  tab.type("Ivory panels covers", "Gold scrolls")
  tab.click("Route card")
  expect tab.is_visible("The route card can't be issued yet")
  expect tab.texts(css(".problem h3")) == ["Firing Ivory panels would ruin Gold scrolls"]
}

test "anything else is cleared, with a message that stays until a covering is made there" {
  tab = open_tab("/")
  told: List<Text> = [refusal("Gold", "Printed leaves")]
  type_and_leave(tab, leaves, "Gold")
  expect tab.value(leaves) == "" and firings_shown(tab).size == 3
  tab.click("Route card")
  wait(10m)
  expect refusals(tab) == told

  tab.click("Order form")
  type_and_leave(tab, "Painted roses covers", "Printed leaves")
  wait(2s)
  expect covered(tab, 5) == ["Printed leaves"] and refusals(tab) == told
  tab.type(leaves, "Gold")
  tab.click(css("[role=option]", text: "Gold lines"))
  tab.press("tab")
  wait(2s)
  expect covered(tab, 4) == ["Gold lines"] and refusals(tab).is_empty()
}
