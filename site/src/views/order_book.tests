import test_tabs { BrowserTab, css, open_tab, wait }
import ./readings { firings_shown, rows_of, saved_orders }
import ./steps {
  add_layer, choose_for, copy_by_file, count, cover, delete_order, enter, open_file, sent_tab,
}

with test_tabs

fn heading(tab: BrowserTab) -> Text { tab.texts(css(".serial")).join("") }

test "the book lists each order with its state, and opens one" {
  tab = open_tab("/")
  tab.click("Order book")
  expect tab.texts(css(".opener strong"))
    == ["The Dovedale Hotel", "The Master of St Chad's College", "Mrs Imogen Ashworth"]
  expect tab.texts(css(".orders .badge")) == ["Has a problem", "Can't be fired", "Ready"]
  expect rows_of(tab, ".orders")[0].contains("| 1003 | 520 |")
  tab.click("Open order 1002, The Master of St Chad's College")
  tab.reload()
  expect heading(tab) == "No. 1002"
  expect tab.texts(css(".problem h3")) == ["Firing Blue trellis would ruin Gold garland"]
}

test "a new order heads the book, which is searched by pattern or number but not by state" {
  tab = open_tab("/")
  tab.click("New order")
  tab.click("Order book")
  expect tab.texts(css(".opener strong"))[0] == "No name yet"
  expect tab.texts(css(".orders .badge"))[0] == "Unfinished"
  searches: List<(Text, List<Text>)> = [("high table", ["1002"]), ("1003", ["1003"]), ("ready", [])]
  for (words, numbers) in searches {
    tab.type("Search the orders", words)
    wait(1s)
    expect tab.texts(css(".orders tr:has(.opener) > :nth-child(2)")) == numbers
  }
}

test "an order is taken from a blank form to its route card" {
  tab = open_tab("/")
  enter(tab, "Each hard firing", "10")
  tab.click("New order")
  expect heading(tab) == "No. 1004" and tab.is_focused("Name") and tab.is_disabled("Undo")
  expect tab.count(css(".to-do")) == 3 and tab.count(css(".example")) == 0
  tab.type("Name", "Ada")
  for material in ["Burnish gold", "In-glaze colour"] { add_layer(tab, material) }
  cover(tab, "Gold edge and verge lines", "Mazarine blue rim ground")
  tab.type("New piece", "Charger")
  tab.click("Add piece")
  expect firings_shown(tab) == [
    "Firing 1 at 1040 °C: Mazarine blue rim ground",
    "Firing 2 at 760 °C: Gold edge and verge lines",
  ]
  tab.click("Route card")
  expect rows_of(tab, ".forecast") == ["Charger | 17 | 16 (−1) | 14 (−2) | 13 (−1) | 12 (−1)"]
}

test "Undo never carries one order's changes into another" {
  tab = open_tab("/")
  tab.type("Name", "Ada")
  tab.click("See one that the kiln would ruin")
  expect heading(tab) == "No. 1002" and tab.is_disabled("Undo")
  tab.click("See one that works")
  expect tab.value("Name") == "Ada"
}

test "a repeat is a separate order" {
  tab = open_tab("/")
  choose_for(tab, 1001, "Repeat as a new order")
  expect heading(tab) == "No. 1004" and firings_shown(tab).size == 3
  tab.type("Name", "Ada")
  tab.click("Order book")
  expect tab.is_visible("Open order 1001, Mrs Imogen Ashworth")
    and tab.is_visible("Open order 1004, Ada")
}

// The open order's "Wanted by", on the form and then on each paper that has one.
fn dates_shown(tab: BrowserTab) -> List<Text> {
  var dates = List<Text>()
  tab.click("Order form")
  dates.push(tab.value("Wanted by"))
  for paper in ["Confirmation", "Route card"] {
    tab.click(paper)
    expect tab.is_visible("Issued")
    dates.append(tab.texts(css(".facts div")).filter(fact => fact.starts_with("Wanted by")))
  }

  dates
}

test "a repeat has no date, while the first order and a copy from a file keep theirs" {
  dated: List<Text> = ["2026-12-01", "Wanted by December 1, 2026", "Wanted by December 1, 2026"]
  tab = open_tab("/")
  tab.type("Wanted by", "2026-12-01")
  choose_for(tab, 1001, "Repeat as a new order")
  expect heading(tab) == "No. 1004" and dates_shown(tab) == [""]
  tab.click("Order book")
  tab.click("Open order 1001, Mrs Imogen Ashworth")
  expect dates_shown(tab) == dated
  copy_by_file(tab, 1001)
  expect heading(tab) == "No. 1005" and dates_shown(tab) == dated
}

test "however an order is started, only a file gives it a date, and nothing else is lost" {
  set_time_limit(60s)
  tab = open_tab("/")
  tab.type("Wanted by", each("2020-02-29", "2027-03-01", "9999-12-31"))
  tab.click("Must be microwave safe")
  before = saved_orders(tab)
  var expected = before[0].copy_as(1004)
  way = each("new", "repeat", "repeat from another order", "file")
  if way == "repeat from another order" { tab.click("See one that the kiln would ruin") }
  match way {
    "new" => {
      tab.click("New order")
      expected = Order(1004)
    }
    "file" => copy_by_file(tab, 1001)
    else => {
      choose_for(tab, 1001, "Repeat as a new order")
      expected.due = none
    }
  }

  expect before[0].due is not none
  expect saved_orders(tab)[3].due == expected.due
  expect saved_orders(tab) == before + [expected]
}

test "deleting asks first, and Undo doesn't bring back the deleted order" {
  tab = open_tab("/")
  tab.type("Name", "Ada")
  choose_for(tab, 1001, "Delete…")
  tab.click("Cancel")
  expect tab.count(css(".opener")) == 3
  delete_order(tab, 1001)
  tab.click("Close")
  expect heading(tab) == "No. 1002" and tab.is_disabled("Undo")
  expect not tab.is_visible("See one that works")
}

test "an emptied book starts a blank order, under a number that hasn't been used" {
  tab = open_tab("/")
  for number in 1001..=1003 { delete_order(tab, number) }
  expect tab.is_visible("The book is empty.")
  tab.click("Close")
  tab.type("Name", "Ada")
  tab.reload()
  expect heading(tab) == "No. 1004" and tab.value("Name") == "Ada"
}

test "two tabs start different orders, and each keeps its own open" {
  (first, second) = (open_tab("/"), open_tab("/"))
  first.click("New order")
  second.click("New order")
  first.type("Name", "Ada")
  second.type("Name", "Bea")
  expect (heading(first), first.value("Name")) == ("No. 1004", "Ada")
  expect (heading(second), second.value("Name")) == ("No. 1005", "Bea")
}

test "an order that's saved to a file opens in another browser, as a new order" {
  office = open_tab("/")
  office.type("Name", "Ada")
  choose_for(office, 1001, "Save to a file")
  saved = office.downloads()[0]
  expect saved.name == "china-order-1001.json"

  shop = open_tab("/", browser: "shop")
  open_file(shop, saved.name, saved.body)
  expect (heading(shop), shop.value("Name")) == ("No. 1004", "Ada")
  expect firings_shown(shop).size == 3
}

test "a file that isn't an order is refused, and adds nothing" {
  tab = open_tab("/")
  open_file(tab, "menu.json", `{"soup": "leek"}`)
  expect tab.is_visible("menu.json isn't an order that was saved from this page.")
  expect tab.count(css(".opener")) == 3
}

test "a double click starts only one order" {
  tab = open_tab("/")
  tab.double_click("New order")
  expect heading(tab) == "No. 1004" and tab.is_focused("Name")
}

test "a book that couldn't be read can still be had after the clerk has worked on" {
  tab = open_tab("/")
  tab.type("Name", "Ada")
  damaged = (tab.stored(:local, "order book") else "").replace(`"quantity":200`, `"quantity":0`)
  tab.store(:local, "order book", damaged)
  tab.reload()
  tab.type("Name", "Bea")
  tab.reload()
  tab.click("Order book")
  tab.click("Save the unread book to a file")
  expect tab.downloads().map(file => file.text()) == [damaged]
}

fn damage(text: Str, way: Int) -> Text {
  match way {
    0 => text.first_bytes(500)
    1 => text.replace(`"litho"`, `"lustre"`)
    2 => text.replace(`"beneath":[4]`, `"beneath":[8]`)
    else => text.replace(`"number":1002`, `"number":1001`)
  }
}

test "every book that couldn't be read is on offer, however and whenever that happened" {
  (way, times, works_on) =
    each((0, 0, true), (0, 1, false), (1, 1, true), (2, 2, false), (3, 3, true))
  tab = open_tab("/")
  var lost = List<Text>()
  for time in 0..times {
    tab.type("Name", "Customer {time}")
    lost.push(damage(tab.stored(:local, "order book") else "", way))
    tab.store(:local, "order book", lost[time])
  }

  if works_on { tab.type("Name", "Ada") }
  tab.click("Order book")
  if tab.count(css(".unread")) > 0 { tab.click(css(".unread button")) }
  expect tab.downloads().map(file => file.text())
    == if lost.is_empty() { [] } else { [lost.join("\n")] }
}

test "a file or a book with an impossible count is refused whole" {
  tab = sent_tab()
  count(tab, 1, "Saucer", [("sorting", 28)])
  choose_for(tab, 1001, "Save to a file")
  (sound, broken) = (`"counts":[28]`, each(`"counts":[30]`, `"counts":[9,9,9,9,9]`))
  open_file(tab, "order.json", tab.downloads()[0].text().replace(sound, broken))
  expect tab.is_visible("order.json isn't an order that was saved from this page.")
  tab.store(:local, "order book", (tab.stored(:local, "order book") else "").replace(sound, broken))
  tab.reload()
  expect tab.is_visible("The saved order book couldn't be read, so these are the examples.")
}
