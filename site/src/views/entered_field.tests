// What the fields that are saved when they're entered or left have in common.
import test_tabs { css, wait }
import ./readings { refusals }
import ./steps {
  behind_the_back_of, count, cover, enter, key_in_date, real_tab, send, type_and_leave,
}

with test_tabs

test "a figure, a covering and a date each have a message, which goes when that one is mended" {
  set_time_limit(60s)
  told: List<Text> = [
    "Heat limit for Gold lines was left at 790. Enter a whole number of degrees, from 400 to 1400.",
    "“Gold” isn't the full name of exactly one other layer, so no covering was added for Printed leaves.",
    "Wanted by was left empty. Enter a day that's in the calendar, with all four figures of its year.",
  ]
  tab = real_tab()
  enter(tab, "Heat limit for Gold lines", "76")
  type_and_leave(tab, "Printed leaves covers", "Gold")
  key_in_date(tab, "02302027")
  tab.press("enter")
  wait(2s)
  expect refusals(tab).sorted() == told.sorted()

  key_in_date(tab, "02282027")
  tab.press("enter")
  wait(2s)
  expect tab.value("Wanted by") == "2027-02-28" and refusals(tab).sorted() == told[..2].sorted()

  type_and_leave(tab, "Printed leaves covers", "Ivory panels")
  wait(2s)
  expect refusals(tab) == told[..1]
  expect tab.texts(css(".firing h3"))
    == ["Firing 1 at 1040 °C", "Firing 2 at 850 °C", "Firing 3 at 780 °C"]
}

test "an entry that the order already has gets no message, and makes no step" {
  set_time_limit(60s)
  tab = real_tab()
  saved = behind_the_back_of(tab, other => {
    other.type("Wanted by", "2027-06-15")
    cover(other, "Printed leaves", "Ivory panels")
    send(other)
    count(other, 1, "Saucer", [("sorting", 28)])
  })

  type_and_leave(tab, "Printed leaves covers", "Ivory panels")
  key_in_date(tab, "06152027")
  tab.click("Shop")
  enter(tab, "Saucer out of sorting in run 1", " 28")
  enter(tab, "Saucer out of firing 1 in run 1", " ")
  wait(2s)
  expect refusals(tab).is_empty() and tab.is_disabled("Undo")
  expect tab.stored(:local, "order book") == saved
}
