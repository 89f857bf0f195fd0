import random
import test_tabs { BrowserTab, open_tab, wait }
import ./readings { refusals }
import ./steps { enter }

with test_tabs

// Two of the examples have these fields, under the same labels.
fn labels(layer: Str, piece: Str) -> List<Text> {
  [
    "Lowest heat for {layer}",
    "Heat limit for {layer}",
    "Quantity of {piece}",
    "Sorting",
    "Final inspection",
  ]
}

fn rename(tab: BrowserTab, layer: Str, piece: Str, ending: Str) {
  if not tab.is_visible("Layer's name") { tab.click("Details of {layer}") }
  tab.type("Layer's name", layer + ending)
  tab.type("Name of {piece}", piece + ending)
}

test "the messages are just those of the figures that were refused and haven't been mended" {
  set_time_limit(60s)
  tab = open_tab("/")
  var dice = random.new(u64(each(0..6))), order = 0
  var endings: List<Text> = ["", ""]
  var unmended = Map<(Int, Int), Text>()
  for step in 0..20 {
    (layer, piece) = ("Gold lines{endings[order]}", "Dinner plate{endings[order]}")
    field = dice.below(5)
    label = labels(layer, piece)[field]
    match dice.below(8) {
      0 => {
        tab.click(["See one that the kiln would ruin", "See one that works"][order])
        order = 1 - order
      }
      1 => {
        rename(tab, layer, piece, "x")
        endings[order].add("x")
      }
      2..=4 => {
        unmended[(order, field)] = "{label} was left at {tab.value(label)}"
        enter(tab, label, "no figure")
      }
      else => {
        enter(tab, label, "{[700, 800, 1, 10, 10][field] + step}")
        _ = unmended.swap_remove((order, field))
      }
    }

    wait(2s)
    expect refusals(tab).map(text => Text(text.cut_text(". Enter").0)).sorted()
      == unmended.values().sorted()
  }
}
