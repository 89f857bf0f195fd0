// The route cards of an order that has runs.
import test_tabs { BrowserTab, css, open_tab }
import ./views/readings { blanks_on_card, rows_of }
import ./views/steps { count, cover, enter, send, sent_tab }

with test_tabs

fn paper(tab: BrowserTab, sheet: Str) -> Text {
  tab.click(sheet)
  tab.texts(css(".paper")).join("")
}

fn heading(tab: BrowserTab) -> Text { tab.texts(css(".paper h2")).join("") }

fn make_up(tab: BrowserTab) {
  tab.click("Shop")
  tab.click("Start a make-up run")
  tab.click("Route card")
}

test "run 1 has the order's card, and the sheet opens on the latest run's" {
  tab = open_tab("/")
  (confirmation, card) = (paper(tab, "Confirmation"), paper(tab, "Route card"))
  send(tab)
  count(tab, 1, "Dinner plate", [("sorting", 56), ("firing 1", 47)])
  make_up(tab)
  expect heading(tab) == "Route card No. 1001, run 2"
  expect rows_of(tab, ".forecast")
    == ["Dinner plate | 9 | 8 (−1) | 7 (−1) | 6 (−1) | 5 (−1) | 4 (−1)"]
  tab.click("Run 1")
  expect tab.texts(css(".paper")) == [card.replace("No. 1001", "No. 1001, run 1")]
  expect tab.is_visible("Print the route card") and paper(tab, "Confirmation") == confirmation
  tab.click("Route card")
  expect heading(tab) == "Route card No. 1001, run 2"
  tab.click(css("[role=tab]", text: "Run 2"))
  tab.click("Undo")
  expect heading(tab) == "Route card No. 1001, run 1"
}

test "a make-up card leaves out the firings and layers that its pieces don't have" {
  tab = sent_tab()
  count(tab, 1, "Saucer", [("sorting", 28), ("firing 1", 26), ("firing 3", 20)])
  make_up(tab)
  expect tab.texts(css(".step h3"))
    == ["Draw and sort the blanks", "Firing 1 at 1040 °C", "Firing 3 at 760 °C", "Inspect and pack"]
  expect tab.texts(css(".coats li")) == [
    "Mazarine ground. In-glaze colour, mazarine blue.",
    "Gold scrolls. Burnish gold. Over Mazarine ground.",
    "Gold lines. Burnish gold. Over Mazarine ground.",
  ]
  expect tab.texts(css(".forecast thead th"))
    == ["Piece", "Blanks", "Sorted", "Firing 1", "Firing 3", "Delivered"]
  expect rows_of(tab, ".forecast") == ["Saucer | 9 | 8 (−1) | 7 (−1) | 6 (−1) | 5 (−1)"]
  expect tab.texts(css(".boxes li")) == ["Saucer", "Saucer", "Saucer", "Saucer"]
  expect [1, 2, 3, 4].map(step => tab.count(css(".step:nth-child({step}) [data-motif]")))
    == [0, 1, 3, 3]
  expect tab.count(css(".out")) == 0
}

test "replacement teacups are fired as the first ones were" {
  tab = sent_tab()
  count(tab, 1, "Teacup", [("sorting", 29), ("firing 1", 0)])
  make_up(tab)
  expect blanks_on_card(tab) == "Teacup × 30"
  expect tab.texts(css(".step:nth-child(3) :is(h3, .coats li, .window)")) == [
    "Firing 2 at 830 °C",
    "Ivory panels. Groundlay, ivory. Over Mazarine ground.",
    "The kiln must reach 820 °C, and never pass 840 °C.",
  ]
}

test "a changed quantity goes on the confirmation, and not on a started run's card" {
  tab = sent_tab()
  card = paper(tab, "Route card")
  tab.click("Order form")
  enter(tab, "Quantity of Soup plate", "30")
  enter(tab, "Quantity of Teacup", "20")
  tab.click("Confirmation")
  expect rows_of(tab, ".service")[1].starts_with("Soup plate | 30 |")
  expect rows_of(tab, ".service")[2].starts_with("Teacup | 20 |")
  expect paper(tab, "Route card") == card
  expect rows_of(tab, ".forecast")[1..3] == ["Soup plate", "Teacup"].map(
    name => "{name} | 30 | 29 (−1) | 27 (−2) | 26 (−1) | 25 (−1) | 24 (−1)"
  )
  make_up(tab)
  expect rows_of(tab, ".forecast")
    == ["Soup plate | 11 | 10 (−1) | 9 (−1) | 8 (−1) | 7 (−1) | 6 (−1)"]
}

test "too large a quantity holds back only the confirmation, and no customer holds back both" {
  tab = sent_tab()
  card = paper(tab, "Route card")
  tab.click("Order form")
  enter(tab, "Quantity of Teacup", "1000000")
  expect paper(tab, "Confirmation") == "" and paper(tab, "Route card") == card
  tab.click("Order form")
  tab.type("Name", "")
  expect paper(tab, "Route card") == "" and tab.is_visible("Enter the customer's name")
}

test "a make-up card names a covered layer or a pair only if its own pieces have it" {
  tab = open_tab("/")
  cover(tab, "Ivory panels", "Gold scrolls")
  tab.click("Keep Ivory panels clear of Gold scrolls")
  tab.click("Gold scrolls on Teacup")
  tab.click("Printed leaves on Soup plate")
  tab.click("Ivory panels on Soup plate")
  send(tab)
  for piece in ["Soup plate", "Teacup"] { count(tab, 1, piece, [("sorting", 20)]) }

  // Each layer of the pair is in run 2, but no piece of it has both.
  make_up(tab)
  expect tab.texts(css(".coats li"))[1..5] == [
    "Ivory panels. Groundlay, ivory. Over Mazarine ground. Not on Soup plate.",
    "Painted roses. Enamel, rose. Not on Teacup.",
    "Rosebuds. Soft enamel, rose. Over Ivory panels.",
    "Gold scrolls. Burnish gold. Over Mazarine ground. Not on Teacup.",
  ]
  count(tab, 1, "Dinner plate", [("sorting", 20)])
  make_up(tab)
  expect tab.texts(css(".coats li")).count(line => line.contains("Keep clear of")) == 2
}

test "only the chosen run's card is printed, and it fits a phone however many runs there are" {
  set_time_limit(60s)
  tab = sent_tab()
  for run in 1..=7 {
    count(tab, run, "Saucer", [("sorting", 0)])
    tab.click("Start a make-up run")
  }

  tab.resize(360, 740)
  for sheet in ["Shop", "Order form", "Route card"] {
    tab.click(sheet)
    expect not tab.overflows_horizontally(css("html"))
  }

  tab.click("Run 2")
  tab.set_printing(true)
  expect tab.is_visible("Route card No. 1001, run 2") and not tab.is_visible("Run 1")
}

test "a plain piece is made up with no firing at all" {
  tab = open_tab("/")
  for layer in ["Mazarine ground", "Gold scrolls", "Gold lines"] { tab.click("{layer} on Saucer") }
  send(tab)
  count(tab, 1, "Saucer", [("sorting", 25), ("inspection", 23)])
  make_up(tab)
  expect tab.texts(css(".step h3")) == ["Draw and sort the blanks", "Inspect and pack"]
  expect rows_of(tab, ".forecast") == ["Saucer | 3 | 2 (−1) | 1 (−1)"]
}

test "the Shop sheet and the card have the same headings, but for the last" {
  shared: List<Text> = ["Piece", "Blanks", "Sorted", "Firing 1", "Firing 2", "Firing 3"]
  tab = sent_tab()
  expect tab.texts(css("[aria-label='Run 1'] thead th")) == shared + ["Inspected"]
  tab.click("Route card")
  expect tab.texts(css(".forecast thead th")) == shared + ["Delivered"]
}
