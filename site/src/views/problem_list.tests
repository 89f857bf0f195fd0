import test_tabs { BrowserTab, css, open_tab }
import ./readings { firings_shown }
import ./steps { cover, enter }

with test_tabs

fn headlines(tab: BrowserTab) -> List<Text> { tab.texts(css(".problem h3")) }

test "a hot layer over a delicate one is explained, and no plan is shown" {
  tab = open_tab("/")
  cover(tab, "Mazarine ground", "Painted roses")
  expect tab.texts(css(".verdict h2")) == ["It can't be fired"] and firings_shown(tab) == []
  expect headlines(tab) == [
    "Firing Mazarine ground would ruin Printed leaves",
    "Firing Mazarine ground would ruin Painted roses",
  ]
  expect tab.texts(css(".problem p"))[0]
    == "The order has Painted roses over Printed leaves and Mazarine ground over Painted roses. "
      + "So Printed leaves would be on the ware when the kiln reaches 1020 °C for Mazarine ground, and can stand only 850 °C."
  expect tab.texts(css(".gap")) == ["170 °C too hot", "180 °C too hot"]
  expect tab.count(css(".hero .ruined")) == 2
  expect tab.count(css(".ruined[data-motif=foliage], .ruined[data-motif=flowers]")) == 2
}

test "a remedy mends the order, and Undo brings the problem back" {
  tab = open_tab("/")
  cover(tab, "Mazarine ground", "Printed leaves")
  tab.click("Put Printed leaves over Mazarine ground instead")
  expect headlines(tab) == [] and firings_shown(tab).size == 3
  tab.click("Undo")
  expect headlines(tab) == ["Firing Mazarine ground would ruin Printed leaves"]
}

test "a circle is spelled out, and can be broken at any link" {
  tab = open_tab("/")
  cover(tab, "Mazarine ground", "Rosebuds")
  expect tab.texts(css(".problem p")) == [
    "The order has Ivory panels over Mazarine ground, Rosebuds over Ivory panels and Mazarine ground over Rosebuds. So none can go on first.",
  ]
  expect tab.count(css(".remedies button")) == 3
  tab.click("Keep Mazarine ground clear of Rosebuds")
  expect headlines(tab) == []
}

test "a range can pass through being upside down while it's retyped" {
  tab = open_tab("/")
  enter(tab, "Lowest heat for Gold lines", "800")
  expect headlines(tab) == ["The range for Gold lines is upside down"]
  enter(tab, "Heat limit for Gold lines", "840")
  expect headlines(tab) == [] and firings_shown(tab)[1].ends_with("Gold lines")
}

test "a wish that the layers can't meet is met by other materials, or given up" {
  tab = open_tab("/")
  tab.click("Must be microwave safe")
  expect headlines(tab) == ["Gold scrolls and Gold lines can't go in a microwave"]
  tab.click("Use mica gold for Gold scrolls and Gold lines")
  expect headlines(tab) == [] and tab.value("Heat limit for Gold lines") == "840"
  tab.click("Must be dishwasher safe")
  expect headlines(tab) == ["Rosebuds can't go in a dishwasher"]
  tab.click("The customer will do without a dishwasher")
  expect headlines(tab) == [] and not tab.is_checked("Must be dishwasher safe")
}

test "a missing name is asked for, without hiding the plan" {
  tab = open_tab("/")
  tab.type("Name", " ")
  expect tab.texts(css(".to-do")) == ["Enter the customer's name"] and firings_shown(tab).size == 3
}

test "a heap of problems is shown a few at a time" {
  tab = open_tab("/")
  cover(tab, "Mazarine ground", "Painted roses")
  tab.click("Must be microwave safe")
  tab.click("Must be dishwasher safe")
  expect headlines(tab).size == 4
  expect tab.texts(css(".more")) == ["And 1 more, once these are dealt with."]
}

test "a clash is drawn from the ruined layer's limit up to the heat that the other needs" {
  tab = open_tab("/")
  tab.click("See one that the kiln would ruin")

  // The scale runs from 700 to 1070, and the gap from 780 to 1000.
  gap = tab.attribute(css(".gap"), "style") else ""
  expect gap.contains("left: 21.6%") and gap.contains("width: 59.4%")
  expect tab.texts(css(".clash .name")) == ["Blue trellis", "Gold garland"]

  // The garland is beneath everything else on the rim, so it's painted first.
  expect tab.count(css(".hero [data-motif=garland] ~ [data-motif=trellis] ~ [data-motif=lines]"))
    == 1
}

test "a double click on a remedy doesn't also take the one that comes next" {
  tab = open_tab("/")
  tab.click("See one that the kiln would ruin")
  cover(tab, "Claret cypher", "Gold garland")
  enter(tab, "Lowest heat for Claret cypher", "830")
  cover(tab, "Gold lines", "Gold garland")
  tab.double_click("Keep Blue trellis clear of Gold garland")
  expect headlines(tab) == ["Firing Claret cypher would ruin Gold garland"]
}

test "a press that enters a heat doesn't take a remedy that the clerk hasn't seen" {
  tab = open_tab("/")
  tab.click("See one that the kiln would ruin")

  // With this limit, a litho transfer is offered in the same place.
  tab.type("Heat limit for Gold garland", "900")
  tab.click("Use copperplate print for Blue trellis")
  expect tab.texts(css(".summary small"))[1] == "In-glaze transfer"
  expect tab.is_visible("Use litho transfer for Blue trellis")
}

test "a layer that a remedy gives another material is fired before it's covered" {
  tab = open_tab("/")
  cover(tab, "Gold lines", "Gold scrolls")
  tab.click("Details of Gold scrolls")
  tab.click("Can be covered before it's fired")
  tab.click("Must be microwave safe")
  tab.click("Use mica gold for Gold scrolls and Gold lines")
  expect not tab.is_checked("Can be covered before it's fired")
  tab.click("Route card")
  expect tab.texts(css(".coats li"))
    .has("Gold lines. Mica gold. Over Mazarine ground and Gold scrolls.")
}
