// What the confirmation tells the customer.
import ./layers { Layer, Wish }
import ./orders { Order, Piece }
import ./pairs { Pair }
import ./wording { titles }

// Names the layers that a piece has, or those that it lacks, whichever are fewer.
pub fn decoration_of(piece: Piece, layers: [Layer]) -> Text {
  carried = layers.filter(layer => piece.carries(layer))
  omitted = layers.filter(layer => not piece.carries(layer))
  if omitted.is_empty() { return "The full pattern" }
  if carried.is_empty() { return "Left plain" }
  if omitted.size <= carried.size { "Without {titles(omitted)}" } else { "Only {titles(carried)}" }
}

// The picture draws each motif in its usual place, whatever it's to be kept clear of.
pub fn pair_promise(pair: Pair, order: Order) -> Text {
  "{titles(pair.layers_in(order))} will be kept apart, though the picture may show them overlapping."
}

pub fn care_advice(order: Order, wish: Wish) -> Text {
  // The whole service is called safe just when every layer is.
  spec is_safe = every layer in order.layers {
    if wish == :microwave { not layer.material.has_metal } else { layer.is_dishwasher_safe }
  }

  claim if is_safe { result.ends_with(" piece is safe in a {wish.name}.") }
  claim if not is_safe and wish == :dishwasher {
    result.starts_with("A dishwasher would wear away ")
  }

  claim if not is_safe and wish == :microwave { result.starts_with("There is metal in ") }

  unfit = order.layers.filter(layer => not layer.suits(wish))
  if unfit.is_empty() {
    opening = if order.wishes.has(wish) { "As you asked, every" } else { "Every" }
    return "{opening} piece is safe in a {wish.name}."
  }

  match wish {
    :dishwasher =>
      "A dishwasher would wear away {titles(unfit)}, so please wash the pieces marked No by hand."
    :microwave =>
      "There is metal in {titles(unfit)}, so the pieces marked No must never go in a microwave."
  }
}
