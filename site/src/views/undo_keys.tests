// Ctrl+Z and Ctrl+Shift+Z, in a browser that has an Undo of its own for what's typed.
import random
import test_tabs { BrowserTab, css, wait }
import ./readings { blanks_on_card, firings_on_card }
import ./steps { add_layer, choose_for, delete_order, enter, real_tab }

with test_tabs

const limit = "Heat limit for Gold lines"

fn pick(tab: BrowserTab, field: Str, option: Str) {
  tab.click(field)
  tab.press("down")
  tab.click(css("[role=option]", text: option))
}

test "Ctrl+Z takes back the piece that was added, and not the heat limit before it" {
  set_time_limit(60s)
  tab = real_tab()
  enter(tab, limit, "750")
  pick(tab, "New piece", "Teapot")
  tab.click("Add piece")
  tab.press("control+z")
  expect tab.count(css(".pieces .name")) == 4 and tab.value(limit) == "750"
  tab.click("Route card")
  expect firings_on_card(tab)[2] == "Firing 3 at 740 °C"
  expect tab.texts(css(".window"))[2].contains("never pass 750 °C")
  tab.click("Order form")
  tab.click("Pattern")
  tab.press("control+shift+z")
  expect tab.value(limit) == "750"
  tab.click("Route card")
  expect blanks_on_card(tab).ends_with("Teapot × 17")
}

test "Ctrl+Z takes back a layer or a covering, and not what was typed before it" {
  set_time_limit(60s)
  tab = real_tab()
  enter(tab, "Quantity of Saucer", "36")
  add_layer(tab, "Enamel")
  tab.press("control+z")
  expect tab.count(css(".layer")) == 7 and tab.value("Quantity of Saucer") == "36"

  enter(tab, limit, "750")
  pick(tab, "Gold lines covers", "Ivory panels")
  expect tab.count(css(".layer:nth-child(7) .chip")) == 2
  tab.press("control+z")
  expect tab.texts(css(".layer:nth-child(7) .chip")) == ["Mazarine ground ×"]
  expect tab.value(limit) == "750"

  tab.click("New order")
  tab.type("Name", "Lady Grey")
  add_layer(tab, "Enamel")
  tab.press("control+z")
  expect tab.count(css(".layer")) == 0 and tab.value("Name") == "Lady Grey"
}

// The fields that are saved a key at a time come first.
const fields: List<Text> = [
  "Name", "Notes for the shop", limit, "Quantity of Saucer", "Sorting", "Gold lines covers",
  "New piece", "How many",
]

// The saved book, and what each field but this one reads.
fn state(tab: BrowserTab, but: Str = "") -> (Text?, List<Text>) {
  (tab.stored(:local, "order book"), fields.filter(it => it != but).map(it => tab.value(it)))
}

// Leaves the browser some typing to take back, in fields all over the form.
fn worked_tab() -> BrowserTab {
  tab = real_tab()
  for field, typed in ["Ada", "Straw", "750", "36", "3"] { enter(tab, fields[field], typed) }
  tab
}

// Makes one change, and leaves the cursor wherever that puts it.
fn change(tab: BrowserTab, kind: Int) {
  match kind {
    0 => add_layer(tab, "Enamel")
    1 => {
      tab.type("New piece", "Egg cup")
      tab.click("How many")
      for key in ["x", "backspace", "enter"] { tab.press_in("New piece", key) }
    }
    2 => enter(tab, "Gold lines covers", "Rosebuds")
    3 => tab.click(css(".layer:nth-child(2) .chip-remove"))
    4 => for key in ["x", "backspace", "backspace"] { tab.press_in("Gold scrolls covers", key) }
    5 => tab.click("Remove Teacup")
    6 => enter(tab, limit, "760")
    7 => for key in ["j", "down", "enter", "enter"] { tab.press_in("New piece", key) }
    else => tab.click("Must be microwave safe")
  }
}

test "wherever the cursor is, the keys go through the versions that the buttons do" {
  set_time_limit(120s)
  tab = worked_tab()
  var dice = random.new(u64(each(0..2))), kinds = List.filled_by(9, kind => kind)
  dice.shuffle(edit kinds)
  var versions: List<(Text?, List<Text>)> = [state(tab)]
  for kind in kinds {
    change(tab, kind)
    versions.push(state(tab))
    tab.press("control+z")
    expect state(tab) == versions[versions.size - 2] and state(tab) != versions.last()
    tab.press("control+shift+z")
    expect state(tab) == versions[versions.size - 1]
    tab.press("escape")
    wait(1s)
  }

  for version in reverse versions[..kinds.size] {
    tab.press_in(fields[dice.below(fields.size)], "control+z")
    expect state(tab) == version
  }

  for version in versions[1..] {
    tab.press_in(fields[dice.below(fields.size)], "control+shift+z")
    expect state(tab) == version
  }
}

test "in a field that's being typed in, the keys undo and redo that typing, and nothing else" {
  set_time_limit(120s)
  tab = worked_tab()
  field = fields[each(0..8)]
  tab.click("Must be microwave safe")
  (before, text) = (state(tab, but: field), tab.value(field))
  tab.press_in(field, "7")
  typed = tab.value(field)
  tab.press("control+z")
  expect typed != text and tab.value(field) == text and state(tab, but: field) == before
  tab.press("control+shift+z")
  expect tab.value(field) == typed
  for _ in 0..8 {
    tab.press("control+z")
    expect tab.is_focused(field) and state(tab, but: field).1 == before.1
    expect tab.is_checked("Must be microwave safe")
  }
}

test "in the order book, the keys change no order, and no field behind it" {
  set_time_limit(120s)
  tab = worked_tab()
  tab.click("Must be microwave safe")
  tab.click("Undo")
  tab.click("Order book")
  match each(0..4) {
    0 => {}
    1 => tab.type("Search the orders", "Hotel")
    2 => choose_for(tab, 1002, "Delete…")
    else => delete_order(tab, 1002)
  }

  before = state(tab)
  for key in ["control+shift+z", "control+z", "control+z", "control+z"] {
    tab.press(key)
    expect state(tab) == before
  }

  tab.reload()
  expect tab.browser_messages().is_empty()
}

test "a message or an open menu doesn't keep the keys from the order" {
  tab = real_tab()
  tab.click("Must be microwave safe")
  enter(tab, limit, "76")
  tab.click("Add a layer")
  tab.press("control+z")
  expect tab.is_visible("OK") and not tab.is_checked("Must be microwave safe")
}

test "in the letterhead, the keys undo and redo only its own typing" {
  tab = worked_tab()
  tab.click("Route card")
  (card, works) = (tab.texts(css(".paper")), tab.value("Letterhead"))
  tab.press_in("Letterhead", "control+z")
  expect tab.texts(css(".paper")) == card
  tab.press("x")
  expect tab.value("Letterhead") != works
  for _ in 0..3 { tab.press("control+z") }
  expect tab.value("Letterhead") == works and tab.texts(css(".paper")) == card
}
