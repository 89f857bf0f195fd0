import test_tabs { css, open_tab }
import ./readings { refusals, rows_of }
import ./steps { cover, enter }

with test_tabs

test "each piece is followed from its blanks to its delivery" {
  tab = open_tab("/")
  expect tab.texts(css(".forecast thead th"))
    == ["Piece", "Blanks", "Sorted", "Firing 1", "Firing 2", "Firing 3", "Delivered"]
  expect rows_of(tab, ".forecast") == [
    "Dinner plate | 57 | 55 (−2) | 52 (−3) | 50 (−2) | 49 (−1) | 48 (−1)",
    "Soup plate | 30 | 29 (−1) | 27 (−2) | 26 (−1) | 25 (−1) | 24 (−1)",
    "Teacup | 30 | 29 (−1) | 27 (−2) | 26 (−1) | 25 (−1) | 24 (−1)",
    "Saucer | 29 | 28 (−1) | 26 (−2) | stays out | 25 (−1) | 24 (−1)",
  ]
}

test "each rate applies to its own stages" {
  tab = open_tab("/")
  enter(tab, "Sorting", "0")
  enter(tab, "Each hard firing", "50")
  enter(tab, "Each enamel firing", "20")
  enter(tab, "Final inspection", "12.5")
  expect rows_of(tab, ".forecast")[0]
    == "Dinner plate | 174 | 174 (−0) | 87 (−87) | 69 (−18) | 55 (−14) | 48 (−7)"
}

test "a loss has to be under 100%, and not negative" {
  tab = open_tab("/")
  enter(tab, "Sorting", each("100", "-1", "a few", ""))
  tab.click("Blank")
  expect tab.value("Sorting") == "2.0" and tab.is_disabled("Undo")
  expect refusals(tab) == [
    "Sorting was left at 2.0. Enter a percentage from 0 to 99.9, with at most one decimal place.",
  ]
}

test "ruinous losses are reported, and no total is given without them" {
  tab = open_tab("/")
  enter(tab, "Each enamel firing", "99.9")
  expect tab.texts(css(".problem h3"))[0] == "Dinner plate would take too many blanks"
  expect tab.count(css(".forecast")) == 0
  expect tab.texts(css(".verdict p")) == [""]
}

test "no blanks are forecast for layers that can't be fired" {
  tab = open_tab("/")
  cover(tab, "Mazarine ground", "Printed leaves")
  expect tab.count(css(".forecast")) == 0
}

test "a long route goes on in a second table" {
  tab = open_tab("/")
  cover(tab, "Gold scrolls", "Rosebuds")
  cover(tab, "Gold lines", "Gold scrolls")
  expect tab.count(css(".forecast")) == 2
  expect tab.texts(css(".forecast + .forecast thead th")) == ["Piece", "Blanks", "Delivered"]

  // Working backward, the figures are 48, 49, 50, 52, 54, 56, 59 and 61.
  expect rows_of(tab, ".forecast + .forecast")[0] == "Dinner plate | 61 | 48 (−1)"
}

test "a loss that's refused for its decimal places is told so" {
  tab = open_tab("/")
  enter(tab, "Sorting", each("0.25", "2.50"))
  expect refusals(tab)[0].ends_with("with at most one decimal place.")
}

test "a loss may be typed with its per cent sign, and no other figure may" {
  tab = open_tab("/")
  rate = each("Sorting", "Each hard firing", "Each enamel firing", "Final inspection")
  enter(tab, rate, "6%")
  expect tab.value(rate) == "6.0" and refusals(tab).is_empty()
  enter(tab, "Quantity of Teacup", "6%")
  expect tab.value("Quantity of Teacup") == "24" and refusals(tab).size == 1
}
