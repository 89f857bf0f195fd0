import test_tabs { becomes_true, css, open_tab, wait }
import ./readings { blanks_on_card, firings_shown, refusals }
import ./steps { add_layer, cover, enter }

with test_tabs

test "a new layer starts with its material's range, and joins a firing that suits it" {
  tab = open_tab("/")
  add_layer(tab, "Litho transfer")
  expect tab.is_focused("Layer's name")
  expect tab.value("Lowest heat for Iron red blossoms") == "800"
  expect tab.value("Heat limit for Iron red blossoms") == "860"
  expect firings_shown(tab)[1]
    == "Firing 2 at 830 °C: Ivory panels, Printed leaves, Painted roses, Iron red blossoms"
}

test "covering a layer that has to be fired first adds a firing, unless it takes cover unfired" {
  tab = open_tab("/")
  cover(tab, "Gold lines", "Gold scrolls")
  expect firings_shown(tab)[2..]
    == ["Firing 3 at 760 °C: Rosebuds, Gold scrolls", "Firing 4 at 760 °C: Gold lines"]
  tab.click("Details of Gold scrolls")
  tab.click("Can be covered before it's fired")
  expect firings_shown(tab)[2..] == ["Firing 3 at 760 °C: Rosebuds, Gold scrolls, Gold lines"]
}

test "a layer that no longer takes cover unfired is fired before what covers it" {
  tab = open_tab("/")
  tab.click("Details of Printed leaves")
  tab.click("Can be covered before it's fired")
  expect firings_shown(tab)[1..] == [
    "Firing 2 at 830 °C: Ivory panels, Printed leaves",
    "Firing 3 at 780 °C: Rosebuds, Painted roses, Gold scrolls, Gold lines",
  ]
}

test "taking a covering away lets the layer go in an earlier firing" {
  tab = open_tab("/")
  enter(tab, "Heat limit for Rosebuds", "830")
  expect firings_shown(tab)[2].contains("Rosebuds")
  tab.click(css(".layer:nth-child(3) .chip-remove"))
  expect firings_shown(tab)[1]
    == "Firing 2 at 820 °C: Ivory panels, Rosebuds, Printed leaves, Painted roses"
}

test "the supplier's word on dishwashers overrides the material's" {
  tab = open_tab("/")
  tab.click("Must be dishwasher safe")
  tab.click("Details of Rosebuds")
  tab.click("The supplier says it's dishwasher safe")
  expect tab.texts(css(".problem h3")) == ["Gold scrolls and Gold lines can't go in a dishwasher"]
}

test "a new range regroups the firings, and a tight one gets a caution" {
  tab = open_tab("/")
  enter(tab, "Heat limit for Gold lines", "825")
  expect firings_shown(tab)[1]
    == "Firing 2 at 820 °C: Ivory panels, Printed leaves, Painted roses, Gold lines"
  expect tab.texts(css(".caution")) == ["The kiln has little room to stray: 0 °C down and 5 °C up."]
}

test "a heat that isn't a kiln's changes nothing, and the clerk is told what is" {
  tab = open_tab("/")
  (field, heat) = each(("Heat limit for Gold lines", "790"), ("Lowest heat for Gold lines", "740"))
  enter(tab, field, each("", "hot", "76", "79", "7900", "790.5"))
  tab.click("Blank")
  expect tab.value(field) == heat and tab.is_disabled("Undo")
  expect refusals(tab)
    == ["{field} was left at {heat}. Enter a whole number of degrees, from 400 to 1400."]
}

test "a refusal stays until that heat is mended, and follows the clerk to the papers" {
  tab = open_tab("/")
  tab.type("Heat limit for Gold lines", "76")
  tab.click("Route card")
  wait(10m)
  expect refusals(tab).size == 1 and tab.is_visible("Print the route card")
  tab.click("Order form")
  enter(tab, "Heat limit for Gold scrolls", "780")
  expect refusals(tab).size == 1
  enter(tab, "Heat limit for Gold lines", "760")
  expect becomes_true(2s, () => refusals(tab).is_empty())
  expect firings_shown(tab)[2].starts_with("Firing 3 at 750 °C")
}

test "a layer's looks name it until it's given a name" {
  tab = open_tab("/")
  tab.click("Details of Ivory panels")
  tab.click("Primrose")
  tab.click("Cypher")
  expect tab.texts(css(".to-do")) == ["Enter the letters for the cypher"]
  tab.type("Letters", "IA")
  expect tab.count(css(".to-do")) == 0
  expect tab.is_visible("Details of Primrose cypher")
  expect tab.texts(css(".hero text")) == ["IA"]
  tab.type("Layer's name", "Initials")
  expect firings_shown(tab)[1] == "Firing 2 at 830 °C: Initials, Printed leaves, Painted roses"
}

test "a new material brings its range" {
  tab = open_tab("/")
  tab.click("Details of Gold lines")
  tab.type("Material", "Platinum")
  expect tab.value("Lowest heat for Gold lines") == "730"
}

test "a removed layer comes back with Undo, along with what covered it" {
  tab = open_tab("/")
  chips = tab.texts(css(".chip"))
  tab.click("Details of Mazarine ground")
  tab.click("Remove this layer")
  expect firings_shown(tab).size == 2 and tab.count(css(".chip")) == 2
  tab.click("Undo")
  expect firings_shown(tab).size == 3 and tab.texts(css(".chip")) == chips
}

test "a heat's refusal outlasts another field's being refused and mended" {
  tab = open_tab("/")
  enter(tab, "Heat limit for Gold lines", "76")
  enter(tab, "Quantity of Teacup", "3o")
  enter(tab, "Quantity of Teacup", "30")
  wait(2s)
  expect refusals(tab) == [
    "Heat limit for Gold lines was left at 790. Enter a whole number of degrees, from 400 to 1400.",
  ]
}

test "a print that's changed to gold is fired before it's painted over" {
  tab = open_tab("/")
  at_first = firings_shown(tab)
  tab.click("Details of Printed leaves")
  tab.type("Material", "Bright gold")
  expect not tab.is_checked("Can be covered before it's fired")
  tab.click("Route card")
  expect tab.texts(css(".step h3"))[1..5]
    == ["Firing 1 at 1040 °C", "Firing 2 at 850 °C", "Firing 3 at 780 °C", "Firing 4 at 780 °C"]
  expect tab.texts(css(".step:nth-child(5) .coats li"))
    == ["Painted roses. Enamel, rose. Over Printed leaves. Not on Teacup and Saucer."]
  expect blanks_on_card(tab) == "Dinner plate × 59, Soup plate × 31, Teacup × 30, Saucer × 29"

  tab.click("Undo")
  tab.click("Order form")
  tab.click("Details of Printed leaves")
  expect tab.value("Material") == "copperplate" and firings_shown(tab) == at_first
  expect tab.is_checked("Can be covered before it's fired")
}
