// Ctrl+Z and Ctrl+Shift+Z, in a browser that has an Undo of its own for what's typed.
import test_tabs { BrowserTab, css }
import ./reading { enter, firings_on_card, real_tab }

with test_tabs

const limit = "Heat limit for Gold lines"

fn pick(tab: BrowserTab, field: Str, option: Str) {
  tab.click(field)
  tab.press("down")
  tab.click(css("[role=option]", text: option))
}

fn add_layer(tab: BrowserTab) {
  tab.click("Add a layer")
  tab.click("Enamel")
}

test "Ctrl+Z takes back the piece that was added, and not the heat limit before it" {
  tab = real_tab()
  enter(tab, limit, "750")
  pick(tab, "New piece", "Teapot")
  tab.click("Add piece")
  tab.press("control+z")
  expect tab.count(css(".pieces .name")) == 4 and tab.value(limit) == "750"
  tab.click("Route card")
  expect firings_on_card(tab)[2] == "Firing 3 at 740 °C"
  expect tab.texts(css(".window"))[2].contains("never pass 750 °C")
  tab.click("Order form")
  tab.click("Pattern")
  tab.press("control+shift+z")
  expect tab.value(limit) == "750"
  tab.click("Route card")
  expect tab.texts(css(".step:first-child .work p"))[0].ends_with("Teapot × 17")
}

test "Ctrl+Z takes back a layer or a covering, and not what was typed before it" {
  tab = real_tab()
  enter(tab, "Quantity of Saucer", "36")
  add_layer(tab)
  tab.press("control+z")
  expect tab.count(css(".layer")) == 7 and tab.value("Quantity of Saucer") == "36"

  enter(tab, limit, "750")
  pick(tab, "Gold lines covers", "Ivory panels")
  expect tab.count(css(".layer:nth-child(7) .chip")) == 2
  tab.press("control+z")
  expect tab.texts(css(".layer:nth-child(7) .chip")) == ["Mazarine ground"]
  expect tab.value(limit) == "750"

  tab.click("New order")
  tab.type("Name", "Lady Grey")
  add_layer(tab)
  tab.press("control+z")
  expect tab.count(css(".layer")) == 0 and tab.value("Name") == "Lady Grey"
}
