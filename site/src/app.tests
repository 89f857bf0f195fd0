import test_tabs { css, open_tab }
import ./views/readings { refusals }
import ./views/steps { count, cover, enter, sent_tab }

with test_tabs

test "every sheet fits a phone" {
  tab = open_tab("/")
  tab.resize(360, 740)
  tab.click("Details of Rosebuds")
  for sheet in ["Order form", "Confirmation", "Route card", "Shop"] {
    tab.click(sheet)
    expect not tab.overflows_horizontally(css("html"))
  }
}

test "on a phone, a change that breaks the plan is pointed out where it was made" {
  tab = open_tab("/")
  tab.resize(360, 740)
  expect tab.count(css(".warning-bar")) == 0
  cover(tab, "Mazarine ground", "Printed leaves")
  warning = "Firing Mazarine ground would ruin Printed leaves. See why"
  expect 0.0 < tab.bounding_box(warning).y < 740.0
  tab.click(warning)
  expect 0.0 < tab.bounding_box(css(".problem")).y < 740.0
}

test "on a phone, the form stays still while the plan above it grows" {
  tab = open_tab("/")
  tab.resize(360, 740)
  tab.hover("Must be microwave safe")
  before = tab.bounding_box("Must be microwave safe").y
  tab.click("Must be microwave safe")
  expect (tab.bounding_box("Must be microwave safe").y - before).abs() < 1.0
}

test "only the paper is printed" {
  tab = open_tab("/")
  enter(tab, "Heat limit for Gold lines", "76")
  tab.click("Route card")
  expect tab.is_visible("New order") and tab.is_visible("Print the route card")
  expect refusals(tab).size == 1
  tab.set_printing(true)
  expect tab.is_visible("Route card No. 1001")
  expect not tab.is_visible("New order") and not tab.is_visible("Print the route card")
  expect refusals(tab).is_empty()
}

test "a damaged order book is owned up to, and doesn't stop the page from opening" {
  tab = open_tab("/")
  tab.store(:local, "order book", `{"orders": [{"number": "x"`)
  tab.reload()
  expect tab.is_visible("The saved order book couldn't be read, so these are the examples.")
  expect tab.value("Pattern") == "Trentham"
}

test "random clicking and typing never breaks the page" {
  set_time_limit(180s)
  open_tab("/").run_random_steps(120)
}

test "every tooltip is on a control that the keyboard can reach" {
  tab = open_tab("/")
  tab.click("Details of Rosebuds")
  expect tab.count(css("[data-tip]")) > 0
  expect tab.count(css("[data-tip]:not(a[href], button, input, select, textarea)")) == 0
}

test "random clicking and typing never breaks an order that's in the shop" {
  set_time_limit(180s)
  tab = sent_tab()
  count(tab, 1, "Saucer", [("sorting", 20)])
  tab.click("Start a make-up run")
  tab.run_random_steps(60)
}
