// What the clerk does, for the page tests to share. readings.tests has what the page then shows.
import test_tabs { BrowserTab, css, open_tab }

// Opens the page in Chromium, for keys that the browser acts on by itself. Asking where something
// is moves a test there.
pub fn real_tab() -> BrowserTab {
  tab = open_tab("/")
  _ = tab.bounding_box(css("html"))
  tab
}

// Opens the page, and sends 1001 to the shop.
pub fn sent_tab(is_real: Bool = false) -> BrowserTab {
  tab = if is_real { real_tab() } else { open_tab("/") }
  send(tab)
  tab
}

// Opens example 1002, and keeps its blue clear of its gold.
pub fn keep_blue_clear(is_real: Bool = false) -> BrowserTab {
  tab = if is_real { real_tab() } else { open_tab("/") }
  tab.click("See one that the kiln would ruin")
  tab.click("Keep Blue trellis clear of Gold garland")
  tab
}

pub fn enter(tab: BrowserTab, field: Str, text: Str) {
  tab.type(field, text)
  tab.press("enter")
}

pub fn type_and_leave(tab: BrowserTab, field: Str, typed: Str) {
  tab.type(field, typed)
  tab.press("tab")
}

// Puts the cursor in the month of "Wanted by", and presses these keys. A > moves on, and a #
// deletes a part.
pub fn key_in_date(tab: BrowserTab, keys: Str) {
  tab.click("Order form")
  tab.focus("Pattern")
  tab.press("tab")
  for key in keys.chars {
    tab.press(match key {
      '>' => "right"
      '#' => "backspace"
      else => "{key}"
    })
  }
}

pub fn add_layer(tab: BrowserTab, material: Str) {
  tab.click("Add a layer")
  tab.click(material)
}

pub fn cover(tab: BrowserTab, upper: Str, lower: Str) {
  tab.type("{upper} covers", lower)
  tab.click(css("[role=option]", text: lower))
  tab.press("escape")
}

// This leaves the Shop sheet showing.
pub fn send(tab: BrowserTab) {
  tab.click("Shop")
  tab.click("Send to the shop")
}

// Enters counts at these stages, such as "sorting" or "firing 1".
pub fn count(tab: BrowserTab, run: Int, piece: Str, counts: [(Str, Int)]) {
  tab.click("Shop")
  for (stage, good) in counts { enter(tab, "{piece} out of {stage} in run {run}", "{good}") }
}

fn open_book(tab: BrowserTab) {
  if not tab.is_visible("Search the orders") { tab.click("Order book") }
}

// Chooses from an order's menu in the order book.
pub fn choose_for(tab: BrowserTab, number: Int, item: Str) {
  open_book(tab)
  tab.click("More for order {number}")
  tab.click(item)
}

// This leaves the order book open.
pub fn delete_order(tab: BrowserTab, number: Int) {
  choose_for(tab, number, "Delete…")
  tab.click("Delete")
}

pub fn open_file(tab: BrowserTab, name: Str, content: [u8]) {
  open_book(tab)
  tab.add_file(name, "application/json", content)
  tab.type(css("input[type=file]"), name)
}

// Saves an order to a file, and then opens that file.
pub fn copy_by_file(tab: BrowserTab, number: Int) {
  choose_for(tab, number, "Save to a file")
  saved = tab.downloads().last() else panic("the order was saved")
  open_file(tab, saved.name, saved.body)
}

// Does the work in another tab, and saves it without this one's hearing of that, as happens to a
// tab that's frozen in the background. Returns the book's text as it's then saved.
pub fn behind_the_back_of(tab: BrowserTab, work: fn(BrowserTab)) -> Text? {
  other = open_tab("/", browser: "other")
  other.store(:local, "order book", tab.stored(:local, "order book"))
  work(other)
  tab.store(:local, "order book", other.stored(:local, "order book"), is_heard: false)
  tab.stored(:local, "order book")
}
