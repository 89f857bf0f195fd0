// Steps and readings that several page tests share.
import test_tabs { BrowserTab, css, open_tab }

// Opens the page in Chromium, for keys that the browser acts on by itself. Asking where something
// is moves a test there.
pub fn real_tab() -> BrowserTab {
  tab = open_tab("/")
  _ = tab.bounding_box(css("html"))
  tab
}

// Each firing's heading, and then its layers in the order that they go on.
pub fn firings_shown(tab: BrowserTab) -> List<Text> {
  headings = tab.texts(css(".firing h3"))
  List.filled_by(headings.size, at => {
    names = tab.texts(css("[aria-label='Firing {at + 1}'] .name"))
    "{headings[at]}: {names.join(", ")}"
  })
}

// The heading of each firing on the route card that's showing.
pub fn firings_on_card(tab: BrowserTab) -> List<Text> { tab.texts(css(".step:has(.window) h3")) }

pub fn enter(tab: BrowserTab, field: Str, text: Str) {
  tab.type(field, text)
  tab.press("enter")
}

// What the page is saying about a figure that it refused.
pub fn refusals(tab: BrowserTab) -> List<Text> {
  tab.texts(css("[data-kind=error]")).map(toast => Text(toast.cut_text(" OK").0))
}

pub fn cover(tab: BrowserTab, upper: Str, lower: Str) {
  tab.type("{upper} covers", lower)
  tab.click(css("[role=option]", text: lower))
  tab.press("escape")
}

// Chooses from an order's menu in the order book.
pub fn choose_for(tab: BrowserTab, number: Int, item: Str) {
  if not tab.is_visible("More for order {number}") { tab.click("Order book") }
  tab.click("More for order {number}")
  tab.click(item)
}

// Saves an order to a file, and then opens that file.
pub fn copy_by_file(tab: BrowserTab, number: Int) {
  choose_for(tab, number, "Save to a file")
  saved = tab.downloads().last() else panic("the order was saved")
  tab.add_file(saved.name, "application/json", saved.body)
  tab.type(css("input[type=file]"), saved.name)
}

// Each row of a table, with a bar between its cells.
pub fn rows_of(tab: BrowserTab, table: Str) -> List<Text> {
  width = tab.count(css("{table} thead th"))
  tab.texts(css("{table} tbody :is(th, td)")).chunks(width).map(cells => cells.join(" | "))
}

// Opens the page, and sends 1001 to the shop.
pub fn sent_tab() -> BrowserTab {
  tab = open_tab("/")
  tab.click("Shop")
  tab.click("Send to the shop")
  tab
}

// Each piece's row: ordered, expected, packed, short and spare.
pub fn standings(tab: BrowserTab) -> List<Text> {
  tab.click("Shop")
  rows_of(tab, ".standings")
}

pub fn blanks_in(tab: BrowserTab, run: Int) -> List<Text> {
  tab.click("Shop")
  rows_of(tab, "section[aria-label='Run {run}']")
    .map(row => row.split_text(" | ").list()[..2].join(" × "))
}

pub fn state_in_book(tab: BrowserTab, number: Int) -> Text {
  tab.click("Order book")
  state = tab.texts(css(".orders tr:has([aria-label='More for order {number}']) .badge")).join("")
  tab.click("Close")
  state
}

// Enters counts at these stages, such as "sorting" or "firing 1".
pub fn count(tab: BrowserTab, run: Int, piece: Str, counts: [(Str, Int)]) {
  tab.click("Shop")
  for (stage, good) in counts { enter(tab, "{piece} out of {stage} in run {run}", "{good}") }
}
