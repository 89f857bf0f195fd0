// What the page shows, for the page tests to share. steps.tests has what the clerk does.
import json
import test_tabs { BrowserTab, css }
import ../rules/books { Book }
import ../rules/examples
import ../rules/orders { Order }

// Each firing's heading, and then its layers in the order that they go on.
pub fn firings_shown(tab: BrowserTab) -> List<Text> {
  headings = tab.texts(css(".firing h3"))
  List.filled_by(headings.size, at => {
    names = tab.texts(css("[aria-label='Firing {at + 1}'] .name"))
    "{headings[at]}: {names.join(", ")}"
  })
}

// The heading of each firing on the route card that's showing.
pub fn firings_on_card(tab: BrowserTab) -> List<Text> { tab.texts(css(".step:has(.window) h3")) }

// The blanks that the route card that's showing says to draw, as in "Teacup × 30, Saucer × 29".
pub fn blanks_on_card(tab: BrowserTab) -> Text {
  [line] = tab.texts(css(".step:first-child .work p")) else panic("a card has one line of blanks")
  line
}

// What the page is saying about the entries that it refused.
pub fn refusals(tab: BrowserTab) -> List<Text> {
  tab.texts(css("[data-kind=error]")).map(toast => Text(toast.cut_text(" OK").0))
}

// Each row of a table, with a bar between its cells.
pub fn rows_of(tab: BrowserTab, table: Str) -> List<Text> {
  width = tab.count(css("{table} thead th"))
  tab.texts(css("{table} tbody :is(th, td)")).chunks(width).map(cells => cells.join(" | "))
}

// Each piece's row: ordered, expected, packed, short and spare.
pub fn standings(tab: BrowserTab) -> List<Text> {
  tab.click("Shop")
  rows_of(tab, ".standings")
}

pub fn blanks_in(tab: BrowserTab, run: Int) -> List<Text> {
  tab.click("Shop")
  rows_of(tab, "section[aria-label='Run {run}']")
    .map(row => row.split_text(" | ").list()[..2].join(" × "))
}

pub fn state_in_book(tab: BrowserTab, number: Int) -> Text {
  tab.click("Order book")
  state = tab.texts(css(".orders tr:has([aria-label='More for order {number}']) .badge")).join("")
  tab.click("Close")
  state
}

// Nothing is saved until the first change, and the book has the examples till then.
pub fn saved_orders(tab: BrowserTab) -> List<Order> {
  text = tab.stored(:local, "order book") else return examples.all()
  (json.try_decode<Book>(text) else panic("the saved book can't be read")).orders
}
