// The example in README.md, step by step. If one changes, so must the other.
import test_tabs { css }
import ./views/readings { blanks_on_card, firings_shown, rows_of, standings }
import ./views/steps { add_layer, real_tab, send, type_and_leave }

with test_tabs

test "Lady Grey's chargers go from a new order to a make-up run" {
  set_time_limit(60s)
  tab = real_tab()
  tab.click("New order")
  tab.type("Name", "Lady Grey")
  for (material, name) in [("Burnish gold", "Gold"), ("In-glaze colour", "Blue")] {
    add_layer(tab, material)
    tab.type("Layer's name", name)
  }

  type_and_leave(tab, "Blue covers", "Gold")
  tab.type("New piece", "Charger")
  expect tab.value("How many") == "12"
  tab.click("Add piece")
  expect tab.texts(css(".problems :is(h3, .to-do)")) == ["Firing Blue would ruin Gold"]

  tab.click("Put Gold over Blue instead")
  expect firings_shown(tab) == ["Firing 1 at 1040 °C: Blue", "Firing 2 at 760 °C: Gold"]
  expect rows_of(tab, ".forecast") == ["Charger | 16 | 15 (−1) | 14 (−1) | 13 (−1) | 12 (−1)"]

  tab.click("Confirmation")
  expect tab.is_visible("Print the confirmation")
  tab.click("Route card")
  expect tab.is_visible("Print the route card") and blanks_on_card(tab) == "Charger × 16"

  send(tab)
  type_and_leave(tab, "Charger out of sorting in run 1", "16")
  type_and_leave(tab, "Charger out of firing 1 in run 1", "10")
  expect standings(tab) == ["Charger | 12 | 8 | 0 | 4 | 0"]

  tab.click("Start a make-up run")
  tab.click("Route card")
  expect tab.is_visible("Route card No. 1004, run 2") and blanks_on_card(tab) == "Charger × 8"
}
