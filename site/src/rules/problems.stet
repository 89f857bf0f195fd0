// Finds out why an order can't go to the shop.
import ./firings
import ./jobs
import ./layers { Layer, Wish }
import ./materials { Family }
import ./names
import ./orders { Order, Piece }

pub type Problem =
  | upside_down(Layer)
  // Each layer is covered by the next, and the last by the first.
  | circle(List<Layer>)
  // Each layer is covered by the next, and the last needs more heat than the first can stand.
  | too_hot(List<Layer>)
  // The layers are all of one family, so that one material could replace them.
  | against_wish(Wish, List<Layer>)
  | too_many_blanks(Piece)
  | on_no_piece(Layer)
  | same_title(Text)
  | same_piece_title(Text)
  | missing(Part)

pub type Part = customer | layers | pieces | piece_name | lettering

// This tells an order's problems apart, and stays the same while a problem's details change.
pub fn Problem.subject(self) -> Text {
  match self {
    :upside_down(layer) => "upside down {layer.id}"
    :circle(chain) => "circle {chain[0].id}"
    :too_hot(chain) => "too hot {chain[0].id}"
    :against_wish(wish, layers) => "{wish.name} {layers[0].material.family.name}"
    :too_many_blanks(piece) => "too many {piece.id}"
    :on_no_piece(layer) => "on no piece {layer.id}"
    :same_title(title) => "same title {title}"
    :same_piece_title(title) => "same piece title {title}"
    :missing(part) => "missing {part.name}"
  }
}

pub fn find(order: Order) -> List<Problem> {
  sequence_problems(order.layers) + wish_problems(order) + count_problems(order) + slips(order)
}

// There's at least one of these just when the layers can't be scheduled.
pub fn sequence_problems(layers: [Layer]) -> List<Problem> {
  var found: List<Problem> =
    layers.filter(it => it.low > it.high).map(it => Problem.upside_down(it))
  found.append(circles(layers))

  // Until those are mended, it isn't clear what needs how much heat, or what lies on top.
  if found.is_empty() { layers.filter_map(layer => clash_over(layer, layers)) } else { found }
}

fn circles(layers: [Layer]) -> List<Problem> {
  var found = List<Problem>(), reported = List<Layer>()
  for layer in layers {
    if reported.has(layer) { continue }
    circle =
      chains_up_from(layer, layers).first_where(chain => layer.covers(top_of(chain))) else continue
    reported.extend(circle)
    found.push(:circle(circle))
  }

  found
}

// Blames the hottest layer above this one, if that would ruin it.
fn clash_over(layer: Layer, layers: [Layer]) -> Problem? {
  hottest = try chains_up_from(layer, layers).min_by(chain => -top_of(chain).low)
  if top_of(hottest).low > layer.high { :too_hot(hottest) } else { none }
}

pub fn top_of(chain: [Layer]) -> Layer { chain.last() else panic("a chain is never empty") }

// Gives a shortest chain of coverings to `bottom` itself and to each layer above it, nearest first.
pub fn chains_up_from(bottom: Layer, layers: [Layer]) -> List<List<Layer>> {
  var chains: List<List<Layer>> = [[bottom]]
  var reached = Set.of([bottom.id]), next = 0
  while next < chains.size {
    chain = copy chains[next]
    for layer in layers {
      if layer.covers(top_of(chain)) and reached.add(layer.id) { chains.push(chain + [layer]) }
    }

    next += 1
  }

  chains
}

fn wish_problems(order: Order) -> List<Problem> {
  var found = List<Problem>()
  for wish in Wish.all.filter(it => order.wishes.has(it)) {
    for family in Family.all {
      unfit =
        order.layers.filter(layer => layer.material.family == family and not layer.suits(wish))
      if not unfit.is_empty() { found.push(:against_wish(wish, unfit)) }
    }
  }

  found
}

fn count_problems(order: Order) -> List<Problem> {
  plan = firings.schedule(order.layers) else return []
  order.pieces
    .filter(piece => jobs.batch_for(piece, plan, order.losses) is none)
    .map(piece => Problem.too_many_blanks(piece))
}

// These would leave the papers incomplete, or open to being misread in the shop.
fn slips(order: Order) -> List<Problem> {
  var found = List<Problem>()
  for layer in order.layers {
    if not order.pieces.is_empty() and not order.pieces.any(piece => piece.carries(layer)) {
      found.push(:on_no_piece(layer))
    }
  }

  for title in names.repeated(order.layer_titles()) { found.push(:same_title(title)) }

  // Pieces that have no names yet aren't also told that they share one.
  has_unnamed_piece = order.pieces.any(piece => piece.name.is_blank())
  if not has_unnamed_piece {
    for title in names.repeated(order.piece_titles()) { found.push(:same_piece_title(title)) }
  }

  if order.customer.is_blank() { found.push(:missing(:customer)) }
  if order.layers.is_empty() { found.push(:missing(:layers)) }
  if order.pieces.is_empty() { found.push(:missing(:pieces)) }
  if has_unnamed_piece { found.push(:missing(:piece_name)) }
  if order.layers.any(layer => layer.motif == :cypher and layer.lettering.is_blank()) {
    found.push(:missing(:lettering))
  }

  found
}
