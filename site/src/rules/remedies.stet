// Suggests changes that would mend a problem. Each is tried on a copy of the order first.
import ./layers { Layer, Wish }
import ./materials { Material }
import ./orders { Order }
import ./problems { Problem, top_of }
import ./requests { is_outcome }

pub type Remedy =
  | turn_over(upper: Layer, lower: Layer)
  | keep_clear(upper: Layer, lower: Layer)
  | substitute(List<Layer>, Material)
  | swap_ends(Layer)
  | waive(Wish)
  | remove(Layer)

// This tells a problem's remedies apart, and stays the same while their layers' figures change.
pub fn Remedy.subject(self) -> Text {
  match self {
    :turn_over(upper, lower) => "turn over {upper.id} {lower.id}"
    :keep_clear(upper, lower) => "keep clear {upper.id} {lower.id}"
    :substitute(layers, material) => "{material.name} {layers.map(it => "{it.id}").join(" ")}"
    :swap_ends(layer) => "swap ends {layer.id}"
    :waive(wish) => "waive {wish.name}"
    :remove(layer) => "remove {layer.id}"
  }
}

pub fn Remedy.apply(self, edit order: Order) {
  claim is_outcome(:remedy(self), old order, order)

  match self {
    :turn_over(upper, lower) => {
      order.set_covering(upper.id, lower.id, false)
      order.set_covering(lower.id, upper.id, true)
    }
    :keep_clear(upper, lower) => order.keep_clear(upper, lower)
    :substitute(layers, material) => order.substitute(layers, material)
    :swap_ends(layer) => order.change_layer(layer.id, :swap_ends)
    :waive(wish) => order.set_wish(wish, false)
    :remove(layer) => order.remove_layer(layer.id)
  }
}

// Taking a covering away can't do harm, so that's offered even if another would have to go too.
pub fn suggest(problem: Problem, order: Order) -> List<Remedy> {
  match problem {
    :upside_down(layer) => [:swap_ends(layer)]
    // Both links of a circle of two would offer the same.
    :circle(chain) => uncoverings(if chain.size == 2 { chain } else { chain + [chain[0]] })
    :too_hot(chain) => {
      (ruined, hottest) = (chain[0], top_of(chain))
      turn_over = Remedy.turn_over(hottest, ruined)
      (if cures(turn_over, problem, order) { [turn_over] } else { [] })
        + substitution([hottest], problem, order)
        + substitution([ruined], problem, order)
        + uncoverings(chain)
    }
    :against_wish(wish, layers) => substitution(layers, problem, order) + [:waive(wish)]
    :on_no_piece(layer) => [:remove(layer)]
    :too_many_blanks(_) | :same_title(_) | :same_piece_title(_) | :missing(_) => []
  }
}

fn uncoverings(chain: [Layer]) -> List<Remedy> {
  List.filled_by(chain.size - 1, at => uncovering(chain[at + 1], chain[at])).flat_map(it => it)
}

// Two layers that cover each other are meant to overlap, so the clerk is asked which is on top.
fn uncovering(upper: Layer, lower: Layer) -> List<Remedy> {
  if upper.id != lower.id and lower.covers(upper) {
    [:turn_over(lower, upper), :turn_over(upper, lower)]
  } else {
    [:keep_clear(upper, lower)]
  }
}

// Offers the first material of the same family that would do, if there is one.
fn substitution(layers: [Layer], problem: Problem, order: Order) -> List<Remedy> {
  for material in Material.all {
    if material.family != layers[0].material.family { continue }
    if not order.wishes.all(wish => Layer(0, material).suits(wish)) { continue }

    // The layer's own material would only undo what the clerk copied from the supplier's sheet.
    if layers.any(layer => layer.material == material) { continue }
    remedy = Remedy.substitute(layers, material)
    if cures(remedy, problem, order) { return [remedy] }
  }

  []
}

// Whether the problem goes, and no new one comes in its place.
fn cures(remedy: Remedy, problem: Problem, order: Order) -> Bool {
  var mended = order
  remedy.apply(edit mended)
  others = problems.find(order).map(it => it.subject()).filter(it => it != problem.subject())
  problems.find(mended).all(it => others.has(it.subject()))
}
