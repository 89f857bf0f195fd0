// Orders that were sent to the shop before the kiln's setting went in steps of 10 °C.
import test_tabs { BrowserTab, css, open_blank_tab }
import ./views/readings { blanks_in, blanks_on_card, firings_on_card, standings }
import ./views/steps { choose_for, copy_by_file, count, open_file, send }

with test_tabs

// The page wrote this at that time. Firing 1 was at 995 °C, and charged the enamel rate. In steps
// it would be a hard firing, and these blanks would be too few.
const older_order = """
  \{"number":1001,"customer":"Ada","pattern":"","notes":"","wishes":[],"layers":[
  \{"id":1,"name":"","material":"in_glaze_colour","colour":"mazarine","motif":"rim_ground",
  "lettering":"","low":970,"high":1021,"beneath":[],"takes_cover_unfired":false,
  "is_dishwasher_safe":true},
  \{"id":2,"name":"","material":"burnish_gold","colour":"gold","motif":"lines","lettering":"",
  "low":740,"high":790,"beneath":[],"takes_cover_unfired":false,"is_dishwasher_safe":false}],
  "pieces":[\{"id":1,"name":"Plate","quantity":48,"without":[]}],"kept_clear":[],
  "losses":\{"sorting":2.0,"hard_firing":5.0,"enamel_firing":2.0,"inspection":1.5},
  "is_example":false,"runs":[RUNS]}
  """

const just_sent = `{"lots":[{"piece":1,"quantity":48,"blanks":54,"counts":[]}]}`

const made_up =
  just_sent.replace("[]", "[50]") + `,{"lots":[{"piece":1,"quantity":1,"blanks":5,"counts":[]}]}`

const to_the_degree: List<Text> = ["Firing 1 at 995 °C", "Firing 2 at 765 °C"]

const in_steps: List<Text> = ["Firing 1 at 1000 °C", "Firing 2 at 760 °C"]

fn open_older_book(runs: Str) -> BrowserTab {
  tab = open_blank_tab()
  order = older_order.replace("RUNS", runs)
  tab.store(:local, "order book", "\{\"orders\":[{order}],\"last_number\":1001}")
  tab.visit("/")
  tab
}

// The form and every run's card have these settings.
fn check_settings(tab: BrowserTab, runs: Int, settings: List<Text>) {
  tab.click("Order form")
  expect tab.texts(css(".firing h3")) == settings
  tab.click("Route card")
  expect tab.count(css(".runs [role=tab]")) == runs and firings_on_card(tab) == settings
  for run in 1..runs {
    tab.click(css("[role=tab]", text: "Run {run}"))
    expect firings_on_card(tab) == settings
  }
}

test "a book's sent order keeps its settings, losses and blanks" {
  tab = open_older_book(made_up)
  check_settings(tab, 2, to_the_degree)
  expect tab.texts(css(".allowance"))[1] == "Allows 2.0% loss"
  expect blanks_on_card(tab) == "Plate × 54"
  expect standings(tab) == ["Plate | 48 | 48 | 0 | 0 | 0"]
}

test "so does a file's" {
  tab = open_older_book("")
  open_file(tab, "order.json", older_order.replace("RUNS", made_up))
  check_settings(tab, 2, to_the_degree)
}

test "its next make-up run is fired and charged as the first was, even once it's saved again" {
  tab = open_older_book(made_up)
  count(tab, 1, "Plate", [("firing 1", 0)])
  tab.click("Start a make-up run")
  expect blanks_in(tab, 3) == ["Plate × 52"]
  check_settings(tab, 3, to_the_degree)
  tab.reload()
  check_settings(tab, 3, to_the_degree)
  copy_by_file(tab, 1001)
  check_settings(tab, 3, to_the_degree)
  expect tab.texts(css(".paper h2")) == ["Route card No. 1002, run 2"]
}

test "an order that wasn't sent takes the steps, and so does a repeat of one that was" {
  was_sent = each(false, true)
  tab = open_older_book(if was_sent { made_up } else { "" })
  if was_sent { choose_for(tab, 1001, "Repeat as a new order") }
  check_settings(tab, 0, in_steps)
}

test "cancelling run 1 brings in the steps, and Undo takes them back" {
  tab = open_older_book(just_sent)
  tab.click("Shop")
  tab.click("Cancel run 1")
  check_settings(tab, 0, in_steps)
  send(tab)
  expect blanks_in(tab, 1) == ["Plate × 55"]
  check_settings(tab, 1, in_steps)
  for _ in 0..2 { tab.click("Undo") }
  expect blanks_in(tab, 1) == ["Plate × 54"]
  check_settings(tab, 1, to_the_degree)
}
