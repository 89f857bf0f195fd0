// Generated sessions at the Shop sheet, in two tabs by turns. They're judged by a plain model of
// order 1001, which is written from the README's words and uses none of the rules' code.
import random
import test_tabs { BrowserTab, css, open_tab, wait }
import ./views/readings { blanks_in, blanks_on_card, standings }
import ./views/steps { enter }

with test_tabs

const names: List<Text> = ["Dinner plate", "Soup plate", "Teacup", "Saucer"]

// Each stage of a piece's route, with its loss in thousandths.
fn route(piece: Int) -> List<(Text, Int)> {
  all: List<(Text, Int)> = [
    ("sorting", 20), ("firing 1", 50), ("firing 2", 20), ("firing 3", 20), ("inspection", 15),
  ]
  all.filter(stage => names[piece] != "Saucer" or stage.0 != "firing 2")
}

// A run has each piece's blanks and then its counts, or nothing if that piece isn't in it.
data Model { quantities: List<Int> = [48, 24, 24, 24], runs: List<List<List<Int>>> = [] }

fn yield_of(figures: [Int], piece: Int) -> Int {
  var left = figures.last() else return 0
  for (_, loss) in route(piece)[figures.size - 1..] { left -= (left * loss).ceil_div(1000) }
  left
}

fn Model.expected(self, piece: Int) -> Int { @runs.sum(run => yield_of(run[piece], piece)) }

fn Model.start(edit self) {
  var run = List<List<Int>>()
  for piece, quantity in @quantities {
    var blanks = 0
    while @expected(piece) + yield_of([blanks], piece) < quantity { blanks += 1 }
    run.push(if blanks == 0 { [] } else { [blanks] })
  }

  if run.any(figures => not figures.is_empty()) { @runs.push(run) }
}

fn Model.can_cancel(self) -> Bool { @runs.last()?.all(figures => figures.size <= 1) == true }

// The blanks are at 0, so the count for sorting is at 1.
fn record(edit figures: List<Int>, at: Int, good: Int?) {
  count = good else {
    if at == figures.size - 1 { figures.truncate(at) }
    return
  }

  if at > figures.size or count > figures[at - 1] or count < (figures.get(at + 1) else 0) { return }
  if at == figures.size { figures.push(count) } else { figures[at] = count }
  if count == 0 { figures.truncate(at + 1) }
}

fn field(run: Int, piece: Int, at: Int) -> Text {
  "{names[piece]} out of {route(piece)[at - 1].0} in run {run + 1}"
}

// Mostly enters the next count, near the one before it.
fn try_a_count(tab: BrowserTab, edit model: Model, edit dice: random.Rng) {
  (run, piece) = (dice.below(model.runs.size), [0, 3, 3][dice.below(3)])
  edit figures = model.runs[run][piece]
  if figures.is_empty() { return }
  at = if dice.below(3) > 0 { figures.size } else { 1 + dice.below(figures.size + 1) }
  if at > route(piece).size or (at >= figures.size and figures.last() == 0) { return }
  before = figures[min(at, figures.size) - 1]
  good: Int? = match dice.below(12) {
    0 => none
    1 => 0
    else => before + 1 - dice.below(6)
  }

  enter(tab, field(run, piece, at), good.map(count => "{count}") else "")
  record(edit figures, at, good)
}

fn take_step(tab: BrowserTab, edit model: Model, edit dice: random.Rng) {
  match if model.runs.is_empty() { 0 } else { dice.below(10) } {
    0..=1 => {
      button = if model.runs.is_empty() { "Send to the shop" } else { "Start a make-up run" }
      if not tab.is_disabled(button) { tab.click(button) }
      model.start()
    }
    2 => {
      button = "Cancel run {model.runs.size}"
      if not tab.is_disabled(button) { tab.click(button) }
      if model.can_cancel() { _ = model.runs.pop() }
    }
    3 => {
      (piece, quantity) = (dice.below(4), 1 + dice.below(50))
      tab.click("Order form")
      enter(tab, "Quantity of {names[piece]}", "{quantity}")
      model.quantities[piece] = quantity
    }
    else => try_a_count(tab, edit model, edit dice)
  }
}

fn check_sheet(tab: BrowserTab, model: Model) {
  tab.click("Shop")
  expect tab.is_visible("Send to the shop") == model.runs.is_empty()
  if not model.runs.is_empty() { expect standings(tab) == model_standings(model) }
  expect tab.count(css("section[aria-label^='Run ']")) == model.runs.size
  for at, run in model.runs {
    own = [0, 1, 2, 3].filter(piece => not run[piece].is_empty())
    expect blanks_in(tab, at + 1) == own.map(piece => "{names[piece]} × {run[piece][0]}")
    for piece in own {
      for place in 1..run[piece].size {
        expect tab.value(field(at, piece, place)) == "{run[piece][place]}"
      }
    }
  }
}

fn model_standings(model: Model) -> List<Text> {
  List.filled_by(names.size, piece => {
    (ordered, expected) = (model.quantities[piece], model.expected(piece))
    packed = model.runs.sum(run => run[piece].get(route(piece).size) else 0)
    (short, spare) = (max(0, ordered - expected), max(0, expected - ordered))
    "{names[piece]} | {ordered} | {expected} | {packed} | {short} | {spare}"
  })
}

test "the Shop sheet and each run's card follow a plain model, through Undo and another tab" {
  set_time_limit(120s)
  var dice = random.new(u64(each(0..6))), model = Model {}
  (first, second) = (open_tab("/"), open_tab("/"))
  for step in 0..30 {
    before = copy model
    if step % 5 < 3 {
      work(first, edit model, edit dice)
    } else {
      work(second, edit model, edit dice)
    }

    if step % 5 == 1 and model != before and dice.below(2) == 0 {
      first.click("Undo")
      model = before
    }
  }

  first.reload()
  check_sheet(first, model)
  first.click("Route card")
  for at, run in model.runs {
    first.click(css("[role=tab]", text: "Run {at + 1}"))
    own = [0, 1, 2, 3].filter(piece => not run[piece].is_empty())
    expect blanks_on_card(first) == own.map(piece => "{names[piece]} × {run[piece][0]}").join(", ")
  }
}

fn work(tab: BrowserTab, edit model: Model, edit dice: random.Rng) {
  wait(1s)
  check_sheet(tab, model)
  take_step(tab, edit model, edit dice)
}
