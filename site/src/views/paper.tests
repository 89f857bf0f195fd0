import test_tabs { css, open_blank_tab, wait }

with test_tabs

// The page's clock starts just after 09:00 UTC on March 1.
test "both papers have the works' own date, however long they've been open" {
  (zone, hours_ahead) = each(("Europe/London", 0), ("Asia/Tokyo", 9), ("Pacific/Honolulu", -10))
  tab = open_blank_tab()
  tab.set_time_zone(zone)
  tab.visit("/")
  tab.click(each("Confirmation", "Route card"))
  for round in 1..=4 {
    wait(7h + 5m)
    day = 1 + (9 + 7 * round + hours_ahead) / 24
    expect tab.texts(css(".facts dd")).last() == "March {day}, 2027"
  }
}
