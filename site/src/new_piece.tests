// A piece that has been typed on the form, but not yet added.
import test_tabs { BrowserTab, css, open_tab, role }
import ./views/reading { rows_of }

with test_tabs

fn warning(name: Str) -> Text {
  "Not added: {name}. To put it on the papers, press Add piece on the order form."
}

fn typed(tab: BrowserTab) -> (Text, Text) {
  tab.click("Order form")
  (tab.value("New piece"), tab.value("How many"))
}

// The warnings above each paper, and how many pieces it lists.
fn papers(tab: BrowserTab) -> List<(List<Text>, Int)> {
  [("Confirmation", ".service"), ("Route card", ".counts")].map(((sheet, table)) => {
    tab.click(sheet)
    (tab.texts(role(:alert)), rows_of(tab, table).size)
  })
}

test "a piece that's typed but not added is kept, and is warned of above both papers" {
  tab = open_tab("/")
  tab.type("New piece", "Teapot")
  tab.type("How many", "2")
  expect papers(tab) == [([warning("Teapot")], 4), ([warning("Teapot")], 4)]
  expect typed(tab) == ("Teapot", "2")
  tab.click("Add piece")
  expect tab.value("Quantity of Teapot") == "2"
  expect papers(tab) == [([], 5), ([], 5)]

  tab.click("Order form")
  tab.type("New piece", "Sugar box")
  tab.press("escape")
  tab.click("See one that asks too much of its gold")
  expect typed(tab) == ("", "12")
  for sheet in ["Order form", "Confirmation", "Route card"] {
    tab.click(sheet)
    expect not tab.screen().contains("Sugar box")
  }
}
