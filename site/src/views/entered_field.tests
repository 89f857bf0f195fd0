// What the fields that are saved when they're entered or left have in common.
import test_tabs { css, wait }
import ./readings { refusals }
import ./steps { enter, key_in_date, real_tab, type_and_leave }

with test_tabs

test "a figure, a covering and a date each have a message, which goes when that one is mended" {
  set_time_limit(60s)
  told: List<Text> = [
    "Heat limit for Gold lines was left at 790. Enter a whole number of degrees, from 400 to 1400.",
    "“Gold” isn't the full name of exactly one other layer, so no covering was added for Printed leaves.",
    "Wanted by was left empty. Enter a day that's in the calendar, with all four figures of its year.",
  ]
  tab = real_tab()
  enter(tab, "Heat limit for Gold lines", "76")
  type_and_leave(tab, "Printed leaves covers", "Gold")
  key_in_date(tab, "02302027")
  tab.press("enter")
  wait(2s)
  expect refusals(tab).sorted() == told.sorted()

  key_in_date(tab, "02282027")
  tab.press("enter")
  wait(2s)
  expect tab.value("Wanted by") == "2027-02-28" and refusals(tab).sorted() == told[..2].sorted()

  type_and_leave(tab, "Printed leaves covers", "Ivory panels")
  wait(2s)
  expect refusals(tab) == told[..1]
  expect tab.texts(css(".firing h3"))
    == ["Firing 1 at 1040 °C", "Firing 2 at 850 °C", "Firing 3 at 780 °C"]
}
