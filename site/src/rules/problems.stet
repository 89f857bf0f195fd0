// Finds out why an order can't go to the shop. Each rule is checked here and nowhere else: a job
// and a saved order's runs are held to some of the same checks, by the two functions after `find`.
import ./chains { has_fault, has_top, ids_differ, is_chain, is_circle, is_clash, is_followed_up }
import ./firings
import ./jobs
import ./layers { Layer, Wish }
import ./materials { Family }
import ./names
import ./orders { Order, Piece }
import ./readiness { can_be_forecast, can_be_made, has_clear_names, is_complete, meets_wishes }
import ./shop_requests { could_be_sent }

pub type Problem =
  | upside_down(Layer)
  // Each layer is covered by the next, and the last by the first.
  | circle(List<Layer>)
  // Each layer is covered by the next, and the last needs more heat than the first can stand.
  | too_hot(List<Layer>)
  // The layers are all of one family, so that one material could replace them.
  | against_wish(Wish, List<Layer>)
  | too_many_blanks(Piece)
  | on_no_piece(Layer)
  | same_title(Text)
  | same_piece_title(Text)
  | missing(Part)

pub type Part = customer | layers | pieces | piece_name | lettering

// This tells an order's problems apart, and stays the same while a problem's details change.
pub fn Problem.subject(self) -> Text {
  match self {
    :upside_down(layer) => "upside down {layer.id}"
    :circle(chain) => "circle {chain[0].id}"
    :too_hot(chain) => "too hot {chain[0].id}"
    :against_wish(wish, layers) => "{wish.name} {layers[0].material.family.name}"
    :too_many_blanks(piece) => "too many {piece.id}"
    :on_no_piece(layer) => "on no piece {layer.id}"
    :same_title(title) => "same title {title}"
    :same_piece_title(title) => "same piece title {title}"
    :missing(part) => "missing {part.name}"
  }
}

pub fn find(order: Order) -> List<Problem> {
  claim result.is_empty() == (can_be_made(order) and is_complete(order))

  sequence_problems(order.layers) + wish_problems(order) + forecast_problems(order) + slips(order)
}

// A job needs this, besides its plan and its batches. Its order needn't be complete, since a
// make-up run's has only some of the pieces.
pub fn is_workable(order: Order) -> Bool {
  claim result == (meets_wishes(order) and has_clear_names(order))

  wish_problems(order).is_empty() and name_problems(order).is_empty()
}

// An order with a run needs this, besides its plan. Its customer and quantities may have changed
// since it was sent. A book that fails it is refused, so a new rule has to let older orders by.
pub fn has_sound_pattern(order: Order) -> Bool {
  claim result == could_be_sent(order)

  wish_problems(order).is_empty() and slips(order).all(slip => slip is :missing(:customer))
}

// There's at least one of these just when the layers can't be scheduled.
pub fn sequence_problems(layers: [Layer]) -> List<Problem> {
  claim if ids_differ(layers) { result.is_empty() == not has_fault(layers) }
  claim every problem in result { is_true_fault(problem, layers) }

  var found: List<Problem> =
    layers.filter(it => it.low > it.high).map(it => Problem.upside_down(it))
  prove every layer in layers {
    if layer.low > layer.high { is_clash([layer], layers) }
  }

  found.append(circles(layers))

  // Until those are mended, it isn't clear what needs how much heat, or what lies on top.
  if found.is_empty() { clashes(layers) } else { found }
}

spec fn is_true_fault(problem: Problem, layers: [Layer]) -> Bool {
  match problem {
    :upside_down(layer) => layers.has(layer) and layer.low > layer.high
    :circle(chain) => is_circle(chain, layers)
    :too_hot(chain) => is_clash(chain, layers)
    else => false
  }
}

fn circles(layers: [Layer]) -> List<Problem> {
  claim every problem in result { problem is :circle(chain) and is_circle(chain, layers) }
  claim if result.is_empty() and ids_differ(layers) {
    every chain: List<Layer> { not is_circle(chain, layers) }
  }

  var found = List<Problem>(), reported = List<Layer>()
  for at, layer in layers {
    invariant if found.is_empty() { reported.is_empty() }
    invariant if found.is_empty() and ids_differ(layers) {
      every chain: List<Layer> {
        if is_circle(chain, layers) { not layers[..at].has(chain[0]) }
      }
    }

    if reported.has(layer) { continue }
    circle =
      chains_up_from(layer, layers).first_where(chain => layer.covers(top_of(chain))) else continue
    reported.extend(circle)
    found.push(:circle(circle))
  }

  found
}

fn clashes(layers: [Layer]) -> List<Problem> {
  claim every problem in result { problem is :too_hot(chain) and is_clash(chain, layers) }
  claim if result.is_empty() and ids_differ(layers) {
    every chain: List<Layer> { not is_clash(chain, layers) }
  }

  var found = List<Problem>()
  for at, layer in layers {
    invariant if found.is_empty() and ids_differ(layers) {
      every chain: List<Layer> {
        if is_clash(chain, layers) { not layers[..at].has(chain[0]) }
      }
    }

    // The hottest layer above this one is blamed, if that would ruin it.
    hottest = chains_up_from(layer, layers).min_by(chain => -top_of(chain).low) else continue
    if top_of(hottest).low > layer.high { found.push(:too_hot(hottest)) }
  }

  found
}

pub fn top_of(chain: [Layer]) -> Layer { chain.last() else panic("a chain is never empty") }

// Gives a shortest chain of coverings to `bottom` itself and to each layer above it, nearest first.
pub fn chains_up_from(bottom: Layer, layers: [Layer]) -> List<List<Layer>> {
  claim if layers.has(bottom) {
    every chain in result { is_chain(chain, layers) and chain[0] == bottom }
  }

  claim every chain: List<Layer> {
    if is_chain(chain, layers) and chain[0] == bottom { has_top(result, chain[chain.size - 1].id) }
  }

  var found: List<List<Layer>> = [[bottom]]
  var reached = Set.of([bottom.id]), next = 0
  while next < found.size {
    // So once every chain has had its turn, nothing above `bottom` has been missed.
    invariant is_followed_up(found, next, layers)
    invariant every id: Int {
      if reached.has(id) { has_top(found, id) }
    }

    chain = copy found[next]
    for at, layer in layers {
      invariant next < found.size and found[next] == chain and reached.has(bottom.id)
      invariant every id: Int {
        if reached.has(id) { has_top(found, id) }
      }

      invariant if layers.has(bottom) {
        every other in found { is_chain(other, layers) and other[0] == bottom }
      }

      invariant every done in layers[..at] {
        if chain.size > 0 and done.beneath.has(chain[chain.size - 1].id) { reached.has(done.id) }
      }

      if layer.covers(top_of(chain)) and reached.add(layer.id) { found.push(chain + [layer]) }
    }

    next += 1
  }

  prove every chain: List<Layer> {
    if is_chain(chain, layers) and chain[0] == bottom { has_top(found, chain[chain.size - 1].id) }
  } by {
    if is_chain(chain, layers) and chain[0] == bottom {
      chains.search_misses_no_top(found, layers, chain)
    }
  }

  found
}

fn wish_problems(order: Order) -> List<Problem> {
  claim result.is_empty() == meets_wishes(order)

  var found = List<Problem>()
  for wish in Wish.all.filter(it => order.wishes.has(it)) {
    for family in Family.all {
      unfit =
        order.layers.filter(layer => layer.material.family == family and not layer.suits(wish))
      if not unfit.is_empty() { found.push(:against_wish(wish, unfit)) }
    }
  }

  found
}

fn forecast_problems(order: Order) -> List<Problem> {
  claim result.is_empty() == (can_be_forecast(order) or order.plan() is none)

  plan = order.plan() else return []
  order.pieces
    .filter(piece => jobs.batch_for(piece, plan, order.losses) is none)
    .map(piece => Problem.too_many_blanks(piece))
}

fn name_problems(order: Order) -> List<Problem> {
  claim result.is_empty() == has_clear_names(order)
  claim every problem in result { problem is :same_title(_) | :same_piece_title(_) }

  names.repeated(order.layer_titles()).map(title => Problem.same_title(title))
    + names.repeated(order.piece_titles()).map(title => Problem.same_piece_title(title))
}

// These would leave the papers incomplete, or open to being misread in the shop.
fn slips(order: Order) -> List<Problem> {
  claim result.is_empty() == (is_complete(order) and has_clear_names(order))
  claim if meets_wishes(order) {
    result.all(slip => slip is :missing(:customer)) == could_be_sent(order)
  }

  unused = order.layers.filter(layer => not order.pieces.any(piece => piece.carries(layer)))
  var found = List<Problem>()
  if not order.pieces.is_empty() {
    found.append(unused.map(layer => Problem.on_no_piece(layer)))
  }

  // Pieces that have no names yet aren't also told that they share one.
  has_unnamed_piece = order.pieces.any(piece => piece.name.is_blank())
  found.append(name_problems(order))
  if has_unnamed_piece { found.retain(problem => problem is not :same_piece_title(_)) }

  if order.customer.is_blank() { found.push(:missing(:customer)) }
  if order.layers.is_empty() { found.push(:missing(:layers)) }
  if order.pieces.is_empty() { found.push(:missing(:pieces)) }
  if has_unnamed_piece { found.push(:missing(:piece_name)) }
  if order.layers.any(layer => layer.motif == :cypher and layer.lettering.is_blank()) {
    found.push(:missing(:lettering))
  }

  found
}
