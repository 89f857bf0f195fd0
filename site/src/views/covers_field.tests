// A layer's name that's typed under Covers, and not picked from the list.
import test_tabs { BrowserTab, css, open_tab, wait }
import ./readings { blanks_on_card, firings_shown, refusals }
import ./steps { behind_the_back_of, delete_order, real_tab, send, sent_tab, type_and_leave }

with test_tabs

const leaves = "Printed leaves covers"

// What the layer in this row covers, counting from 1.
fn covered(tab: BrowserTab, row: Int) -> List<Text> {
  tab.texts(css(".layer:nth-child({row}) .chip")).map(chip => Text(chip.cut_text(" ×").0))
}

fn refusal(typed: Str, layer: Str) -> Text {
  "“{typed}” isn't the full name of exactly one other layer, "
    + "so no covering was added for {layer}."
}

test "a layer's full name makes the covering when the field is left" {
  tab = open_tab("/")
  type_and_leave(tab, leaves, "gold scrolls")
  expect firings_shown(tab) == [
    "Firing 1 at 1040 °C: Mazarine ground",
    "Firing 2 at 850 °C: Ivory panels",
    "Firing 3 at 780 °C: Rosebuds, Gold scrolls, Gold lines",
    "Firing 4 at 780 °C: Printed leaves, Painted roses",
  ]
  expect tab.value(leaves) == "" and tab.is_focused("Details of Painted roses")
  tab.click("Route card")
  expect blanks_on_card(tab) == "Dinner plate × 59, Soup plate × 31, Teacup × 30, Saucer × 29"

  tab.click("Undo")
  tab.click("Order form")
  expect firings_shown(tab).size == 3
  tab.type("Ivory panels covers", "Gold scrolls")
  tab.click("Route card")
  expect tab.is_visible("The route card can't be issued yet")
  expect tab.texts(css(".problem h3")) == ["Firing Ivory panels would ruin Gold scrolls"]
}

test "anything else is cleared, with a message that stays until a covering is made there" {
  tab = open_tab("/")
  told: List<Text> = [refusal("Gold", "Printed leaves")]
  type_and_leave(tab, leaves, "Gold")
  expect tab.value(leaves) == "" and firings_shown(tab).size == 3
  tab.click("Route card")
  wait(10m)
  expect refusals(tab) == told

  tab.click("Order form")
  type_and_leave(tab, "Painted roses covers", "Printed leaves")
  wait(2s)
  expect covered(tab, 5) == ["Printed leaves"] and refusals(tab) == told
  tab.type(leaves, "Gold")
  tab.click(css("[role=option]", text: "Gold lines"))
  tab.press("tab")
  wait(2s)
  expect covered(tab, 4) == ["Gold lines"] and refusals(tab).is_empty()
}

fn rename(tab: BrowserTab, layer: Str, name: Str) {
  tab.click("Details of {layer}")
  tab.type("Layer's name", name)
}

// What's typed for Printed leaves, and the layer that it names, once two are called Rosebuds.
const typings: List<(Text, Text?)> = [
  ("Gold lines", "Gold lines"),
  ("  GOLD   lines ", "Gold lines"),
  ("ivory panels", "Ivory panels"),
  ("Gold", "Gold"),
  ("Gold line", none),
  ("Goldlines", none),
  ("Gold lines, Gold", none),
  ("Printed leaves", none),
  ("Rosebuds", none),
  ("   ", none),
]

test "however the field is left, what's typed is made a covering or the clerk is told" {
  set_time_limit(120s)
  tab = real_tab()
  rename(tab, "Painted roses", "rosebuds")
  rename(tab, "Gold scrolls", "Gold")
  start = each(0, 3)
  for at, (typed, named) in typings {
    way = ["tab", "shift+tab", "Pattern", "Gold lines covers", "Shop"][(start + at) % 5]
    tab.type(leaves, typed)
    if way.ends_with("tab") { tab.press(way) } else { tab.click(way) }
    tab.click("Order form")
    wait(1s)
    expect tab.value(leaves) == ""
    if named is some(lower) {
      expect covered(tab, 4) == [lower] and refusals(tab).is_empty()
      tab.click("Undo")
    } else if not typed.is_blank() {
      expect refusals(tab) == [refusal(typed, "Printed leaves")]
      tab.click("OK")
    }

    wait(1s)
    expect covered(tab, 4).is_empty() and refusals(tab).is_empty()
  }
}

test "a pick takes only what's picked, even when another layer's full name was typed" {
  tab = real_tab()
  rename(tab, "Gold lines", "Gold")
  tab.type(leaves, "Gold")
  scrolls = css("[role=option]", text: "Gold scrolls")
  match each("mouse", "finger", "key") {
    "mouse" => tab.click(scrolls)
    "finger" => tab.tap(scrolls)
    else => tab.press("enter")
  }

  tab.press("tab")
  expect covered(tab, 4) == ["Gold scrolls"] and refusals(tab).is_empty()
}

test "a covering can be dropped while the next is being typed" {
  tab = real_tab()
  tab.type("Painted roses covers", "Rosebuds")
  tab.click("Remove: Printed leaves")
  tab.press("tab")
  expect covered(tab, 5) == ["Rosebuds"]
}

test "the browser asks before a reload would lose what's typed, but not once it's taken" {
  tab = open_tab("/")
  type_and_leave(tab, leaves, "Gold lines")
  tab.reload()
  expect tab.browser_messages().is_empty() and covered(tab, 4) == ["Gold lines"]
  tab.type(leaves, "Gold scrolls")
  tab.reload()
  expect tab.browser_messages() == ["Leave site?"]
}

const too_late = "Another tab changed the order before “Mazarine ground” was entered, so no covering was added for "

test "a covering that a tab which has fallen behind can't save is refused aloud" {
  (tab, is_sent) = (open_tab("/"), each(true, false))
  saved =
    behind_the_back_of(tab, other => if is_sent { send(other) } else { delete_order(other, 1001) })
  type_and_leave(tab, leaves, "Mazarine ground")
  expect tab.stored(:local, "order book") == saved
  expect refusals(tab) == ["{too_late}Printed leaves."]
}

test "so is one that's still in its field when another tab sends the order" {
  tab = open_tab("/")
  tab.type(leaves, "Mazarine ground")
  _ = sent_tab()
  expect tab.value(leaves) == "" and refusals(tab) == ["{too_late}Printed leaves."]
}
