import test_tabs { BrowserTab, css, open_tab, role, wait }
import ./readings { refusals }
import ./steps { enter }

with test_tabs

fn totals(tab: BrowserTab) -> Text { tab.texts(css(".verdict p")).join("") }

// With the example's losses, 48 of a piece take 57 blanks and 24 take 30. The saucers skip a
// firing, and take 29.
test "the totals follow the quantities" {
  tab = open_tab("/")
  expect totals(tab) == "Start with 146 blanks to deliver 120 pieces."
  enter(tab, "Quantity of Soup plate", "48")
  expect totals(tab) == "Start with 173 blanks to deliver 144 pieces."
  tab.click("Remove Dinner plate")
  expect totals(tab) == "Start with 116 blanks to deliver 96 pieces."
}

test "a quantity has to be a whole number of pieces" {
  tab = open_tab("/")
  enter(tab, "Quantity of Teacup", each("0", "-3", "2.5", "a dozen", ""))
  tab.click("Blank")
  expect tab.value("Quantity of Teacup") == "24" and tab.is_disabled("Undo")
  expect refusals(tab)
    == ["Quantity of Teacup was left at 24. Enter a whole number, from 1 to a million."]
}

test "a piece is added once, with every layer" {
  tab = open_tab("/")
  expect tab.is_disabled("Add piece")
  tab.type("New piece", "teap")
  tab.click(css("[role=option]", text: "Teapot"))
  tab.type("How many", "1")
  tab.double_click("Add piece")
  expect tab.is_checked("Gold lines on Teapot") and tab.value("New piece") == ""
  expect totals(tab) == "Start with 152 blanks to deliver 121 pieces."
}

test "a piece with no quantity isn't added" {
  tab = open_tab("/")
  tab.type("New piece", "Egg cup")
  enter(tab, "How many", each("", "0"))
  expect tab.value("New piece") == "Egg cup" and tab.is_disabled("Undo")
  expect refusals(tab) == ["The piece wasn't added. Enter a whole number, from 1 to a million."]
}

test "a double click removes only one piece" {
  tab = open_tab("/")
  tab.double_click("Remove Soup plate")
  expect tab.count(css(".pieces .name")) == 3
}

test "a piece that goes without a firing's layers needs fewer blanks" {
  tab = open_tab("/")
  tab.click("Mazarine ground on Dinner plate")
  expect totals(tab) == "Start with 143 blanks to deliver 120 pieces."
}

test "a layer that's on no piece is pointed out" {
  tab = open_tab("/")
  tab.click("Painted roses on Dinner plate")
  tab.click("Painted roses on Soup plate")
  expect tab.texts(css(".problem h3")) == ["No piece has Painted roses"]
  tab.click("Remove Painted roses")
  expect tab.count(css(".problem")) == 0 and tab.count(css(".layer")) == 6
}

test "a tick says which layer it's for when the keyboard or the mouse comes to it" {
  tab = open_tab("/")
  tab.focus("Mazarine ground on Teacup")
  wait(1s)
  tab.press("tab")
  wait(1s)
  expect tab.texts(role(:tooltip)) == ["Ivory panels"]
  tab.hover("Gold lines on Saucer")
  wait(1s)
  expect tab.texts(role(:tooltip)) == ["Gold lines"]
}

test "each tick shows its layer's name, ticked or not, and follows a new name" {
  tab = open_tab("/")
  tab.click("Details of Rosebuds")
  tab.type("Layer's name", "Violets")
  saucer = ".pieces tbody tr:nth-child(4)"
  expect tab.texts(css("{saucer} .tick:has(:checked)"))
    == ["Mazarine ground", "Gold scrolls", "Gold lines"]
  expect tab.texts(css("{saucer} .tick:not(:has(:checked))"))
    == ["Ivory panels", "Violets", "Printed leaves", "Painted roses"]
}
