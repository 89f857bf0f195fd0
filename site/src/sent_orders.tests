// The form of an order that has been sent to the shop.
import test_tabs { BrowserTab, css, open_tab, role }
import ./views/readings { blanks_in, firings_shown }
import ./views/steps { behind_the_back_of, cover, enter, keep_blue_clear, send, sent_tab }

with test_tabs

const controls = ".parts :is(input, select, textarea, button)"

// The controls that still work, less those that only unfold a layer.
fn working(tab: BrowserTab) -> Int { tab.count(css("{controls}:not(:disabled, .summary)")) }

test "a sent order's form is fixed and says why, until run 1 is cancelled" {
  open = [
    "Name",
    "Pattern",
    "Wanted by",
    "Notes for the shop",
    "Quantity of Dinner plate",
    "Quantity of Side plate",
  ]
  tab = keep_blue_clear()
  tab.click("Details of Claret cypher")
  at_first = working(tab)
  send(tab)
  tab.click("Order form")
  tab.click("Details of Claret cypher")
  expect open.all(field => not tab.is_disabled(field)) and working(tab) == open.size
  expect tab.texts(css(".fixed"))[0].starts_with("This order is in the shop, so")
  tab.click("Shop")
  tab.click("Cancel run 1")
  tab.click("Order form")
  tab.click("Details of Claret cypher")
  expect working(tab) == at_first > 40 and tab.count(css(".fixed")) == 0
}

test "the notes can be changed while the range, the ticks and the losses can't" {
  tab = sent_tab()
  tab.click("Order form")
  for fixed in [
    "Lowest heat for Mazarine ground", "Heat limit for Mazarine ground", "Gold lines on Saucer",
    "Rosebuds on Saucer", "Sorting", "Add a layer", "Add piece", "Remove Saucer",
  ] {
    expect tab.is_disabled(fixed)
  }

  tab.type("Notes for the shop", "Pack in straw.")
  tab.reload()
  expect tab.value("Notes for the shop") == "Pack in straw." and tab.is_disabled("Sorting")
}

test "a tab that hasn't heard of the sending changes nothing that's fixed" {
  set_time_limit(60s)
  tab = open_tab("/")
  tab.type("Pattern", "Engine")
  sent = behind_the_back_of(tab, send)
  match each(0..7) {
    0 => enter(tab, "Heat limit for Ivory panels", "830")
    1 => enter(tab, "Sorting", "20")
    2 => tab.click("Rosebuds on Saucer")
    3 => tab.click("Remove Saucer")
    4 => tab.click("Must be microwave safe")
    5 => tab.click("Undo")
    else => cover(tab, "Gold lines", "Gold scrolls")
  }

  expect tab.stored(:local, "order book") == sent and tab.count(css(".fixed")) == 1
  expect (tab.value("Heat limit for Ivory panels"), tab.value("Sorting")) == ("880", "2.0")
  expect not tab.is_checked("Rosebuds on Saucer") and not tab.is_checked("Must be microwave safe")
  expect firings_shown(tab).size == 3
}

test "a heat that's half typed when another tab sends the order isn't left in its field" {
  tab = open_tab("/")
  tab.type("Heat limit for Ivory panels", "830")
  _ = sent_tab()
  expect tab.value("Heat limit for Ivory panels") == "880"
  tab.reload()
  expect tab.browser_messages().is_empty() and tab.value("Heat limit for Ivory panels") == "880"
}

test "a typed piece is warned of before the order is sent, and can be cleared afterward" {
  tab = open_tab("/")
  tab.type("New piece", "Egg cup")
  tab.click("Shop")
  expect tab.texts(role(:alert))
    == ["Not added: Egg cup. To put it on the papers, press Add piece on the order form."]
  tab.click("Send to the shop")
  expect tab.texts(role(:alert))
    == ["Not added: Egg cup. No piece can be added while the order is in the shop."]
  tab.click("Order form")
  expect tab.is_disabled("Add piece")
  tab.type("New piece", "")
  expect blanks_in(tab, 1).size == 4 and tab.count(role(:alert)) == 0
}

test "a piece that's added too late, in a tab that has fallen behind, stays typed" {
  tab = open_tab("/")
  tab.type("New piece", "Egg cup")
  sent = behind_the_back_of(tab, send)
  tab.click("Add piece")
  expect tab.stored(:local, "order book") == sent and tab.value("New piece") == "Egg cup"
}
