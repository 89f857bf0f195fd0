// A piece that has been typed on the form, but not yet added.
import test_tabs { BrowserTab, css, open_tab, role }
import ./rules/examples
import ./rules/order_files
import ./views/readings { rows_of }
import ./views/steps { behind_the_back_of, choose_for, delete_order, enter, open_file }

with test_tabs

fn warning(name: Str) -> Text {
  "Not added: {name}. To put it on the papers, press Add piece on the order form."
}

fn typed(tab: BrowserTab) -> (Text, Text) {
  tab.click("Order form")
  (tab.value("New piece"), tab.value("How many"))
}

// The warnings above each paper, and how many pieces it lists.
fn papers(tab: BrowserTab) -> List<(List<Text>, Int)> {
  [("Confirmation", ".service"), ("Route card", ".forecast")].map(((sheet, table)) => {
    tab.click(sheet)
    (tab.texts(role(:alert)), rows_of(tab, table).size)
  })
}

test "a piece that's typed but not added is kept, and is warned of above both papers" {
  tab = open_tab("/")
  tab.type("New piece", "Teapot")
  tab.type("How many", "2")
  expect papers(tab) == [([warning("Teapot")], 4), ([warning("Teapot")], 4)]
  expect typed(tab) == ("Teapot", "2")
  tab.click("Add piece")
  expect tab.value("Quantity of Teapot") == "2"
  expect papers(tab) == [([], 5), ([], 5)]

  tab.click("Order form")
  tab.type("New piece", "Sugar box")
  tab.press("escape")
  tab.click("See one that asks too much of its gold")
  expect typed(tab) == ("", "12")
  for sheet in ["Order form", "Confirmation", "Route card"] {
    tab.click(sheet)
    expect not tab.screen().contains("Sugar box")
  }
}

test "the warning is above the paper, but isn't printed" {
  tab = open_tab("/")
  type_teapot(tab)
  tab.click(each("Confirmation", "Route card"))
  expect tab.bounding_box(role(:alert)).y < tab.bounding_box(css(".paper")).y
  tab.set_printing(true)
  expect tab.screen().contains("Teacup") and not tab.screen().contains("Teapot")
}

test "the warning stays while the quantity is refused, and goes when the name is cleared" {
  tab = open_tab("/")
  tab.type("New piece", " Egg cup ")
  enter(tab, "How many", "six")
  tab.click("OK")
  expect papers(tab) == [([warning("Egg cup")], 4), ([warning("Egg cup")], 4)]
  expect typed(tab) == (" Egg cup ", "six")
  tab.type("New piece", each("", " "))
  expect papers(tab) == [([], 4), ([], 4)]
}

// All that can befall the open order, in this tab or in another.
table Event        | leaves_it_open: Bool {
  edit_and_undo    | true
  open_it_again    | true
  delete_another   | true
  edit_elsewhere   | true
  go_and_return    | false
  start_another    | false
  repeat_it        | false
  open_a_file      | false
  delete_it        | false
  delete_elsewhere | false
}

fn delete_and_close(tab: BrowserTab, number: Int) {
  delete_order(tab, number)
  tab.click("Close")
}

fn open_from_the_book(tab: BrowserTab, number: Int) {
  tab.click("Order book")
  tab.click(css("[aria-label^='Open order {number},']"))
}

fn open_a_file(tab: BrowserTab) {
  open_file(tab, "order.json", order_files.write(examples.trentham()))
}

fn befall(tab: BrowserTab, event: Event) {
  match event {
    :edit_and_undo => {
      tab.click("Order form")
      tab.click("Must be microwave safe")
      tab.click("Undo")
    }
    :open_it_again => open_from_the_book(tab, 1001)
    :delete_another => delete_and_close(tab, 1002)
    :edit_elsewhere => open_tab("/").type("Name", "Ada")
    :go_and_return => {
      open_from_the_book(tab, 1002)
      open_from_the_book(tab, 1001)
    }
    :start_another => tab.click("New order")
    :repeat_it => choose_for(tab, 1001, "Repeat as a new order")
    :open_a_file => open_a_file(tab)
    :delete_it => delete_and_close(tab, 1001)
    :delete_elsewhere => delete_and_close(open_tab("/"), 1001)
  }
}

fn type_teapot(tab: BrowserTab) {
  tab.type("New piece", "Teapot")
  tab.type("How many", "2")
}

// The form, both papers and the browser's question before a reload have to agree.
fn expect_teapot(tab: BrowserTab, is_kept: Bool, last_sheet: Str) {
  expect typed(tab) == if is_kept { ("Teapot", "2") } else { ("", "12") }
  for sheet in ["Confirmation", "Route card"] {
    tab.click(sheet)
    expect tab.texts(role(:alert)) == if is_kept { [warning("Teapot")] } else { [] }
  }

  tab.click(last_sheet)
  tab.reload()
  expect tab.browser_messages().has("Leave site?") == is_kept
}

test "whatever happens, the typing is kept and warned of just while its order stays open" {
  set_time_limit(120s)
  (event, sheet) = (each(Event.all), each("Order form", "Route card"))
  tab = open_tab("/")
  type_teapot(tab)
  tab.click(sheet)
  befall(tab, event)
  expect_teapot(tab, event.leaves_it_open, sheet)
}

// The blank order isn't in the book until it's changed, so the next order takes its number.
test "the typing stays with an emptied book's blank order, and not with that order's number" {
  set_time_limit(120s)
  (tab, other) = (open_tab("/"), open_tab("/"))
  for number in 1001..=1003 { delete_and_close(tab, number) }
  type_teapot(tab)
  way = each(0..4)
  match way {
    0 => tab.click("New order")
    1 => open_a_file(tab)
    2 => open_a_file(other)
    else => {
      tab.type("Name", "Ada")
      other.type("Pattern", "Engine")
    }
  }

  expect tab.texts(css(".serial")) == ["No. 1004"]
  expect_teapot(tab, way >= 3, "Confirmation")
}

test "a piece that's added to an order that another tab has deleted doesn't pass to the next" {
  tab = open_tab("/")
  type_teapot(tab)
  saved = behind_the_back_of(tab, other => delete_order(other, 1001))
  tab.click("Add piece")
  expect tab.stored(:local, "order book") == saved and tab.is_focused("New piece")
  expect typed(tab) == ("", "12")
}
