// Layers that are kept clear of each other, from the remedy's button to both papers.
import test_tabs { BrowserTab, css, open_tab }

with test_tabs

// Opens example 1002, and keeps its blue clear of its gold.
fn keep_blue_clear() -> BrowserTab {
  tab = open_tab("/")
  tab.click("See one that the kiln would ruin")
  tab.click("Keep Blue trellis clear of Gold garland")
  tab
}

fn on_the_card(tab: BrowserTab) -> List<Text> {
  tab.click("Route card")
  expect tab.is_visible("Print the route card")
  tab.texts(css(".coats li"))
}

fn on_the_confirmation(tab: BrowserTab) -> List<Text> {
  tab.click("Confirmation")
  expect tab.is_visible("Print the confirmation")
  tab.texts(css(".paper p")).filter(text => text.contains("kept apart"))
}

fn promise(names: Str) -> Text {
  "{names} will be kept apart, though the picture may show them overlapping."
}

test "both papers say that two layers are to be kept clear" {
  tab = keep_blue_clear()
  expect on_the_card(tab) == [
    "Blue trellis. In-glaze transfer, willow blue. Keep clear of Gold garland.",
    "Gold garland. Bright gold. Keep clear of Blue trellis.",
    "Claret cypher. Enamel, claret, lettered SC.",
    "Gold lines. Burnish gold. Over Blue trellis.",
  ]
  expect tab.texts(css(".step h3"))[1..3] == ["Firing 1 at 1025 °C", "Firing 2 at 780 °C"]
  expect tab.texts(css(".step:first-child .work p")) == ["Dinner plate × 135, Side plate × 135"]
  expect on_the_confirmation(tab) == [promise("Gold garland and Blue trellis")]
}
