// Steps and readings that several page tests share.
import test_tabs { BrowserTab, css }

// Each firing's heading, and then its layers in the order that they go on.
pub fn firings_shown(tab: BrowserTab) -> List<Text> {
  headings = tab.texts(css(".firing h3"))
  List.filled_by(headings.size, at => {
    names = tab.texts(css("[aria-label='Firing {at + 1}'] .name"))
    "{headings[at]}: {names.join(", ")}"
  })
}

pub fn enter(tab: BrowserTab, field: Str, text: Str) {
  tab.type(field, text)
  tab.press("enter")
}

pub fn cover(tab: BrowserTab, upper: Str, lower: Str) {
  tab.type("{upper} covers", lower)
  tab.click(css("[role=option]", text: lower))
  tab.press("escape")
}
