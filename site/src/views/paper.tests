import test_tabs { css, open_blank_tab, open_tab, wait }
import ./steps { cover, enter }

with test_tabs

// The page's clock starts just after 09:00 UTC on March 1.
test "both papers have the works' own date, however long they've been open" {
  (zone, hours_ahead) = each(("Europe/London", 0), ("Asia/Tokyo", 9), ("Pacific/Honolulu", -10))
  tab = open_blank_tab()
  tab.set_time_zone(zone)
  tab.visit("/")
  tab.click(each("Confirmation", "Route card"))
  for round in 1..=4 {
    wait(7h + 5m)
    day = 1 + (9 + 7 * round + hours_ahead) / 24
    expect tab.texts(css(".facts dd")).last() == "March {day}, 2027"
  }
}

test "both papers fit across A4, with the widest figures and names" {
  set_time_limit(60s)
  tab = open_tab("/")
  cover(tab, "Gold lines", "Gold scrolls")
  enter(tab, "Each enamel firing", "30")
  enter(tab, "Quantity of Dinner plate", "300000")
  tab.type("Name of Dinner plate", "Covered_vegetable_dish_with_handles_and_stand_large")
  tab.click(each("Confirmation", "Route card"))
  tab.resize(688, 1000)
  tab.set_printing(true)
  expect tab.bounding_boxes(css(".paper :is(table, p, li, dd)"))
    .all(box => box.x + box.width <= 688.0)
}
