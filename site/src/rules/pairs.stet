// Two layers that mustn't overlap. The firings and the counts are worked out without these.
import ./layers { Layer }
import ./orders { has_id }

// The lower id is first, so that there's only one way to write a pair.
pub data Pair { first: Int, second: Int }

pub fn Pair.new(one: Int, other: Int) -> Pair {
  Pair { first: min(one, other), second: max(one, other) }
}

pub fn Pair.has(self, id: Int) -> Bool { @first == id or @second == id }

// Each pair is listed once, and is of two different layers, neither of which covers the other.
pub fn fit(pairs: [Pair], layers: [Layer]) -> Bool {
  (every later in 0..pairs.size {
    every earlier in 0..later { pairs[earlier] != pairs[later] }
  })
    and (pairs.all(
      pair => pair.first < pair.second
        and has_id(layers, pair.first)
        and has_id(layers, pair.second)
    ))
    and (layers.all(layer => layer.beneath.all(id => not pairs.has(Pair(layer.id, id)))))
}
