// Generated sessions at the form. The proofs stop at the views, so these check the edit that each
// control asks for, the versions that Undo goes through, and what the route card prints.
import random
import test_tabs { BrowserTab, css, open_tab, wait }
import ./rules/breakage { Percent }
import ./rules/edits { Edit }
import ./rules/examples
import ./rules/materials { Celsius }
import ./rules/orders { Order }
import ./views/readings { blanks_on_card, saved_orders }
import ./views/steps { count, cover, enter }

with test_tabs

// This picks a layer, a piece or a heat.
type Pick = Int where 0 <= it <= 6

type Step =
  | low(Pick, heat: Pick)
  | high(Pick, heat: Pick)
  | cover(upper: Pick, lower: Pick)
  | tick(piece: Pick, layer: Pick)
  | quantity(Pick, size: Pick)
  | hard_loss(Pick)
  | remove_layer(Pick)
  | undo
  | redo

// Steps as a test's parameter would mean 200 sessions, and two minutes at every `stet test`.
fn session(seed: Int) -> List<Step> {
  var dice = random.new(u64(seed)), steps = List<Step>()
  for _ in 0..12 {
    (a, b) = (dice.below(7), dice.below(7))
    choices = [
      Step.low(a, b), :high(a, b), :cover(a, b), :cover(b, a), :tick(a, b), :quantity(a, b),
      :hard_loss(a), :remove_layer(a), :undo, :undo, :redo, :redo,
    ]
    steps.push(choices[dice.below(choices.size)])
  }

  steps
}

const heats: List<Celsius> = [720, 760, 790, 820, 850, 1000, 1060]

// Works a control, and gives the edit that the clerk meant by that.
fn take_step(tab: BrowserTab, step: Step, order: Order) -> Edit? {
  (layers, pieces) = (order.layers, order.pieces)
  match step {
    :low(at, heat) => {
      layer = layers[at % layers.size]
      enter(tab, "Lowest heat for {layer.title()}", "{heats[heat]}")
      :layer(layer.id, :low(heats[heat]))
    }
    :high(at, heat) => {
      layer = layers[at % layers.size]
      enter(tab, "Heat limit for {layer.title()}", "{heats[heat]}")
      :layer(layer.id, :high(heats[heat]))
    }
    :cover(top, bottom) => {
      (upper, lower) = (layers[top % layers.size], layers[bottom % layers.size])
      if upper == lower { return none }
      if upper.covers(lower) {
        row = ".layer:nth-child({top % layers.size + 1})"
        tab.click(css("{row} [aria-label='Remove: {lower.title()}']"))
      } else {
        cover(tab, upper.title(), lower.title())
      }

      :covering(upper.id, lower.id, not upper.covers(lower))
    }
    :tick(which, at) => {
      (piece, layer) = (pieces[which % pieces.size], layers[at % layers.size])
      tab.click("{layer.title()} on {piece.title()}")
      :carrying(piece.id, layer.id, not piece.carries(layer))
    }
    :quantity(which, size) => {
      piece = pieces[which % pieces.size]
      enter(tab, "Quantity of {piece.title()}", "{1 + 33 * size}")
      :piece(piece.id, :quantity(1 + 33 * size))
    }
    :hard_loss(rate) => {
      enter(tab, "Each hard firing", "{10 * rate}")
      :loss(:hard_firing, Percent.units(100 * rate))
    }
    :remove_layer(at) => {
      // The other steps need a layer to work on.
      if layers.size == 1 { return none }
      layer = layers[at % layers.size]
      tab.click("Details of {layer.title()}")
      if not tab.is_visible("Remove this layer") { tab.click("Details of {layer.title()}") }
      tab.click("Remove this layer")
      :remove_layer(layer.id)
    }
    :undo | :redo => {
      button = if step == :undo { "Undo" } else { "Redo" }
      if not tab.is_disabled(button) { tab.click(button) }
      none
    }
  }
}

test "the saved book follows a plain list of the order's versions" {
  tab = open_tab("/")
  var versions: List<Order> = [examples.trentham()], at = 0
  for step in session(each(0..20)) {
    var changed = copy versions[at]
    if take_step(tab, step, versions[at]) is some(asked) { asked.apply(edit changed) }
    if step == :undo {
      at = max(0, at - 1)
    } else if step == :redo {
      at = min(versions.size - 1, at + 1)
    } else if changed != versions[at] {
      versions.truncate(at + 1)
      versions.push(changed)
      at += 1
    }

    wait(1s)
    expect saved_orders(tab) == [versions[at], examples.gilt_under_blue(), examples.hotel_service()]
    expect tab.is_disabled("Undo") == (at == 0)
      and tab.is_disabled("Redo") == (at == versions.size - 1)
  }
}

fn numbers_in(text: Str) -> List<Int> {
  text
    .replace("\u{a0}", " ")
    .replace(",", "")
    .words()
    .list()
    .filter_map(word => word.utf8()?.to_int())
}

// Judges the card by the brief alone, from its printed words and figures.
fn check_route_card(tab: BrowserTab, order: Order) {
  windows = tab.texts(css(".window")).map(text => numbers_in(text))
  settings = tab.texts(css(".step h3"))[1..=windows.size].map(text => numbers_in(text)[1])
  loads =
    List.filled_by(windows.size, at => tab.texts(css(".step:nth-child({at + 2}) .coats strong")))
  in_turn = loads.flat_map(load => load)
  expect in_turn.sorted() == order.layers.map(layer => layer.title()).sorted()

  for at, window in windows {
    expect settings[at] % 10 == 0 and -10 <= 2 * settings[at] - window[0] - window[1] < 10
  }

  for layer in order.layers {
    own = loads.find_where(load => load.has(layer.title())) else panic("every layer is listed")
    expect layer.low <= windows[own][0] <= settings[own] <= windows[own][1]
    expect windows[own..].all(window => window[1] <= layer.high)
    for lower in order.layers.filter(it => layer.beneath.has(it.id)) {
      expect in_turn[..in_turn.find(layer.title()) else 0].has(lower.title())
      expect lower.takes_cover_unfired or not loads[own].has(lower.title())
    }
  }

  drawn = numbers_in(blanks_on_card(tab))
  for which, piece in order.pieces {
    var rates: List<Percent> = [order.losses.sorting]
    for at, load in loads {
      if order.layers.any(it => load.has(it.title()) and not piece.without.has(it.id)) {
        rates.push(
          if settings[at] >= 1000 { order.losses.hard_firing } else { order.losses.enamel_firing }
        )
      }
    }

    rates.push(order.losses.inspection)
    expect delivered(drawn[which] - 1, rates) < piece.quantity <= delivered(drawn[which], rates)
  }
}

fn delivered(blanks: Int, rates: [Percent]) -> Int {
  var left = blanks
  for rate in rates { left -= (left * rate.units).ceil_div(1000) }
  left
}

test "whatever was entered, the route card keeps to the brief or says why there's none" {
  tab = open_tab("/")
  for step in session(each(20..40)) {
    _ = take_step(tab, step, saved_orders(tab)[0])
    wait(1s)
  }

  // Most random orders can't be made, so the first remedy is taken until one can.
  tab.click("Route card")
  for _ in 0..20 {
    if tab.count(css(".remedies button")) == 0 { break }
    expect tab.count(css(".paper")) == 0
    tab.click(css(".problem:first-child .remedies button:first-child"))
    wait(1s)
  }

  check_route_card(tab, saved_orders(tab)[0])
}
