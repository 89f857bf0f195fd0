// A press has to do what its button said, and only once. Stet drops a press that lands on a new
// button, but not one on the same button with a new meaning.
import json
import random
import test_tabs { BrowserTab, css, open_blank_tab, open_tab }
import ./rules/books { Book }
import ./rules/fixtures { layer, order_of }

with test_tabs

// Saves an order whose layers clash in several ways, as number 1004.
fn store_tangle(tab: BrowserTab, edit dice: random.Rng) {
  var book = Book.of_examples()
  _ = book.add(order_of(List.filled_by(5, id => {
    low = 700 + 60 * id
    layer(id, low, low + 40, over: if id == 0 { [] } else { [dice.below(id)] })
  })))

  tab.store(:local, "order book", json.encode(book))
}

test "however the order changes, a remedy's button keeps its meaning or goes" {
  var dice = random.new(u64(each(0..8)))
  tab = open_blank_tab()
  store_tangle(tab, edit dice)
  tab.store(:tab, "open order", "1004")
  tab.visit("/")
  for place in ["first", "last"] {
    tab.focus(css(".problem:first-child button:{place}-child"))
    offered = tab.texts(css("button:focus"))
    expect offered.size == 1
    store_tangle(tab, edit dice)
    expect tab.texts(css("button:focus")).all(now => offered.has(now))
  }
}

test "a double click on one of the form's buttons changes the book just as one click does" {
  set_time_limit(60s)
  button = each("New order", "Remove Teacup", css(".layer:nth-child(2) .chip-remove"))
  (once, twice) = (open_tab("/", browser: "once"), open_tab("/", browser: "twice"))
  once.click(button)
  twice.double_click(button)
  expect once.stored(:local, "order book") is not none
  expect twice.stored(:local, "order book") == once.stored(:local, "order book")
}
