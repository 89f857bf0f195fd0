// Steps and readings that several page tests share.
import test_tabs { BrowserTab, css }

// Each firing's heading, and then its layers in the order that they go on.
pub fn firings_shown(tab: BrowserTab) -> List<Text> {
  headings = tab.texts(css(".firing h3"))
  List.filled_by(headings.size, at => {
    names = tab.texts(css("[aria-label='Firing {at + 1}'] .name"))
    "{headings[at]}: {names.join(", ")}"
  })
}

pub fn enter(tab: BrowserTab, field: Str, text: Str) {
  tab.type(field, text)
  tab.press("enter")
}

// What the page is saying about a figure that it refused.
pub fn refusals(tab: BrowserTab) -> List<Text> {
  tab.texts(css("[data-kind=error]")).map(toast => Text(toast.cut_text(" OK").0))
}

pub fn cover(tab: BrowserTab, upper: Str, lower: Str) {
  tab.type("{upper} covers", lower)
  tab.click(css("[role=option]", text: lower))
  tab.press("escape")
}

// Each row of a table, with a bar between its cells.
pub fn rows_of(tab: BrowserTab, table: Str) -> List<Text> {
  width = tab.count(css("{table} thead th"))
  tab.texts(css("{table} tbody :is(th, td)")).chunks(width).map(cells => cells.join(" | "))
}
