import test_tabs { css, open_tab }
import ./readings { blanks_in, standings, state_in_book }
import ./steps { enter, sent_tab }

with test_tabs

test "sending starts run 1 with the route card's blanks, and cancelling takes it back" {
  tab = sent_tab()
  expect blanks_in(tab, 1) == ["Dinner plate × 57", "Soup plate × 30", "Teacup × 30", "Saucer × 29"]
  expect tab.texts(css(".standings thead th"))
    == ["Piece", "Ordered", "Expected", "Packed", "Short", "Spare"]
  expect standings(tab) == [
    "Dinner plate | 48 | 48 | 0 | 0 | 0",
    "Soup plate | 24 | 24 | 0 | 0 | 0",
    "Teacup | 24 | 24 | 0 | 0 | 0",
    "Saucer | 24 | 24 | 0 | 0 | 0",
  ]
  expect tab.is_disabled("Start a make-up run") and state_in_book(tab, 1001) == "In the shop"
  tab.click("Cancel run 1")
  expect state_in_book(tab, 1001) == "Ready" and not tab.is_disabled("Send to the shop")
}

test "a changed quantity makes a piece short or spare, and only the short one is made up" {
  tab = sent_tab()
  tab.click("Order form")
  enter(tab, "Quantity of Soup plate", "30")
  enter(tab, "Quantity of Teacup", "20")
  expect standings(tab)[1..3]
    == ["Soup plate | 30 | 24 | 0 | 6 | 0", "Teacup | 20 | 24 | 0 | 0 | 4"]
  expect state_in_book(tab, 1001) == "Short"
  tab.click("Start a make-up run")
  expect blanks_in(tab, 2) == ["Soup plate × 11"] and state_in_book(tab, 1001) == "In the shop"
  expect blanks_in(tab, 1)[1..3] == ["Soup plate × 30", "Teacup × 30"]
}

test "a sent order that comes to have a problem starts no run, and the book says so" {
  tab = sent_tab()
  tab.click("Order form")
  enter(tab, "Quantity of Soup plate", "30")
  (field, wrong, right, state) = each(
    ("Name", "", "Ada", "Unfinished"),
    ("Quantity of Teacup", "1000000", "24", "Has a problem"),
  )
  enter(tab, field, wrong)
  expect standings(tab)[1] == "Soup plate | 30 | 24 | 0 | 6 | 0"
  expect tab.is_disabled("Start a make-up run") and state_in_book(tab, 1001) == state
  expect tab.is_visible("No run can be started while the order has a problem.")
  tab.click("Order form")
  enter(tab, field, right)
  tab.click("Shop")
  expect not tab.is_disabled("Start a make-up run")
}

test "a double click starts or cancels only one run" {
  tab = open_tab("/")
  tab.click("Shop")
  tab.double_click("Send to the shop")
  tab.click("Order form")
  enter(tab, "Quantity of Soup plate", "30")
  tab.click("Shop")
  tab.double_click("Start a make-up run")
  tab.double_click("Cancel run 2")
  expect tab.is_visible("Cancel run 1")
}
