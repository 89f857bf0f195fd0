// Layers can't be fired just when some chain of them goes round in a circle, or needs more heat at
// its top than its bottom can stand. These lemmas prove that in both directions, so that
// problems.stet can explain every refusal, and never objects to layers that could be fired.
import ./fewest { Round }
import ./firings { Firing }
import ./layers { Layer }
import ./soundness { is_sound }

// Each layer of a chain is covered by the next.
pub spec fn is_chain(chain: [Layer], layers: [Layer]) -> Bool {
  chain.size > 0
    and (every layer in chain { layers.has(layer) })
    and every at in 1..chain.size { chain[at].beneath.has(chain[at - 1].id) }
}

pub spec fn is_circle(chain: [Layer], layers: [Layer]) -> Bool {
  is_chain(chain, layers) and chain[0].beneath.has(chain[chain.size - 1].id)
}

// A range that's upside down is a clash of one layer with itself.
pub spec fn is_clash(chain: [Layer], layers: [Layer]) -> Bool {
  is_chain(chain, layers) and chain[chain.size - 1].low > chain[0].high
}

pub spec fn has_fault(layers: [Layer]) -> Bool {
  any chain: List<Layer> { is_circle(chain, layers) or is_clash(chain, layers) }
}

pub spec fn ids_differ(layers: [Layer]) -> Bool {
  every one in layers {
    every other in layers { one.id != other.id or one == other }
  }
}

pub spec fn has_top(found: [List<Layer>], id: Int) -> Bool {
  any chain in found { chain.size > 0 and chain[chain.size - 1].id == id }
}

// Whatever covers the top of one of the first `count` chains is the top of a chain too.
pub spec fn is_followed_up(found: [List<Layer>], count: Int, layers: [Layer]) -> Bool {
  every at, chain in found {
    every layer in layers {
      if at < count and chain.size > 0 and layer.beneath.has(chain[chain.size - 1].id) {
        has_top(found, layer.id)
      }
    }
  }
}

// A search that has followed up all its chains has come to the top of any other from the same
// bottom.
pub proof fn search_misses_no_top(found: [List<Layer>], layers: [Layer], chain: [Layer]) {
  require is_followed_up(found, found.size, layers)
  require is_chain(chain, layers) and has_top(found, chain[0].id)
  claim has_top(found, chain[chain.size - 1].id)

  if chain.size > 1 { search_misses_no_top(found, layers, chain[..chain.size - 1]) }
}

pub proof fn sound_plan_has_no_fault(plan: [Firing], layers: [Layer]) {
  require is_sound(plan, layers)
  claim not has_fault(layers)

  prove every chain: List<Layer> {
    not is_circle(chain, layers) and not is_clash(chain, layers)
  } by {
    if is_chain(chain, layers) {
      is_fired(plan, layers, chain[0])
      is_fired(plan, layers, chain[chain.size - 1])
      if chain.size > 1 { goes_on_in_turn(plan, layers, chain) }
    }
  }
}

proof fn is_fired(plan: [Firing], layers: [Layer], layer: Layer) {
  require is_sound(plan, layers) and layers.has(layer)
  claim any at in 0..plan.size {
    any place in 0..plan[at].layers.size { plan[at].layers[place] == layer }
  }
}

// The bottom of a chain goes on before its top, in an earlier firing or earlier in the same one.
proof fn goes_on_in_turn(plan: [Firing], layers: [Layer], chain: [Layer]) {
  require is_sound(plan, layers) and is_chain(chain, layers) and chain.size > 1
  claim is_before(plan, chain[0], chain[chain.size - 1])

  if chain.size > 2 {
    goes_on_in_turn(plan, layers, chain[..chain.size - 1])
    is_fired(plan, layers, chain[chain.size - 2])
  }
}

spec fn is_before(plan: [Firing], lower: Layer, upper: Layer) -> Bool {
  every a, first in plan {
    every i, one in first.layers {
      every b, second in plan {
        every j, other in second.layers {
          if one == lower and other == upper { a < b or (a == b and i < j) }
        }
      }
    }
  }
}

// If nothing can join an empty load, each waiting layer is too delicate for it or covers another.
// So walking down from the most demanding one has to end at a clash, or come round in a circle.
pub proof fn stuck_round_has_fault(layers: [Layer], round: Round, walked: [Layer]) {
  require round.is_full(layers) and round.load.is_empty()
  require every layer in round.waiting { round.left.has(layer) }
  require is_chain(walked, round.left) and walked[walked.size - 1].low == round.heat
  require walked.size + round.left.count(layer => not walked.has(layer)) <= round.left.size
  claim has_fault(layers)
  decreases round.left.count(layer => not walked.has(layer))

  if round.left.first_where(layer => walked[0].covers(layer)) is some(lower) {
    if walked.find(lower) is some(at) {
      prove is_circle(walked[..at + 1], layers)
    } else {
      stuck_round_has_fault(layers, round, [lower] + walked)
    }
  } else {
    prove is_clash(walked, layers)
  }
}
