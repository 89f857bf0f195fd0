// Two layers that mustn't overlap. The firings and the forecast are worked out without these.
import ./layers { Layer }
import ./orders { Order, has_id }
import ./requests { are_kept_clear }

// The lower id is first, so that there's only one way to write a pair.
pub data Pair { first: Int, second: Int }

pub fn Pair.new(one: Int, other: Int) -> Pair {
  Pair { first: min(one, other), second: max(one, other) }
}

pub fn Pair.has(self, id: Int) -> Bool { @first == id or @second == id }

pub fn all_differ(pairs: [Pair]) -> Bool {
  every later in 0..pairs.size {
    every earlier in 0..later { pairs[earlier] != pairs[later] }
  }
}

// Whether it's two of these layers, neither of which directly covers the other.
pub fn Pair.fits(self, layers: [Layer]) -> Bool {
  @first < @second
    and has_id(layers, @first)
    and has_id(layers, @second)
    and layers.all(layer => layer.id != @first or not layer.beneath.has(@second))
    and layers.all(layer => layer.id != @second or not layer.beneath.has(@first))
}

// The papers mention a pair just while some piece has both of its layers.
spec fn is_owed(order: Order, one: Layer, other: Layer) -> Bool {
  are_kept_clear(order, one.id, other.id)
    and any piece in order.pieces { piece.carries(one) and piece.carries(other) }
}

pub fn Pair.is_on_some_piece(self, order: Order) -> Bool {
  order.pieces.any(piece => not piece.without.has(@first) and not piece.without.has(@second))
}

pub fn Pair.layers_in(self, order: Order) -> List<Layer> {
  claim every layer in order.layers {
    result.has(layer) == (layer.id == @first or layer.id == @second)
  }

  order.layers.filter(layer => @has(layer.id))
}

// The pairs that the confirmation has a sentence for.
pub fn to_promise(order: Order) -> List<Pair> {
  claim every one in order.layers {
    every other in order.layers {
      result.has(Pair(one.id, other.id)) == is_owed(order, one, other)
    }
  }

  order.kept_clear.filter(pair => pair.is_on_some_piece(order))
}

// The layers that the route card says to keep this one clear of.
pub fn to_avoid(layer: Layer, order: Order) -> List<Layer> {
  claim every other in order.layers { result.has(other) == is_owed(order, layer, other) }

  prove every other in order.layers {
    order.kept_clear.has(Pair(layer.id, other.id)) == are_kept_clear(order, layer.id, other.id)
  }

  own = to_promise(order).filter(pair => pair.has(layer.id))
  order.layers.filter(other => own.has(Pair(layer.id, other.id)))
}
