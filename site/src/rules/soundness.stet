// What the brief asks of a plan of firings. These definitions never run, and say nothing about how
// a plan is found. firings.stet proves that its plans meet them.
import ./firings { Firing }
import ./layers { Layer }

pub spec fn is_sound(plan: [Firing], layers: [Layer]) -> Bool {
  fires_each_once(plan, layers) and matures_all(plan) and ruins_none(plan) and keeps_order(plan)
}

pub spec fn fires_each_once(plan: [Firing], layers: [Layer]) -> Bool {
  is_permutation(plan.flat_map(firing => firing.layers), layers)
}

// Even at the bottom of its window, a firing is hot enough for each layer in it.
pub spec fn matures_all(plan: [Firing]) -> Bool {
  every firing in plan {
    firing.coolest <= firing.hottest
      and every layer in firing.layers { layer.low <= firing.coolest }
  }
}

// Even at the top of its window, no firing is too hot for a layer in it or in an earlier one.
pub spec fn ruins_none(plan: [Firing]) -> Bool {
  every later in 0..plan.size {
    every earlier in 0..=later {
      every layer in plan[earlier].layers { plan[later].hottest <= layer.high }
    }
  }
}

// No layer covers one that's in a later firing.
pub spec fn keeps_order(plan: [Firing]) -> Bool {
  (every firing in plan { is_in_order(firing.layers) }) and every later in 0..plan.size {
    every earlier in 0..later { none_covers(plan[earlier].layers, plan[later].layers) }
  }
}

pub spec fn none_covers(first: [Layer], afterward: [Layer]) -> Bool {
  every upper in first {
    every lower in afterward { not upper.beneath.has(lower.id) }
  }
}

// Within a firing, a layer only covers one that went on before it and takes cover unfired.
pub spec fn is_in_order(load: [Layer]) -> Bool {
  every i, upper in load {
    every j, lower in load {
      if upper.beneath.has(lower.id) { j < i and lower.takes_cover_unfired }
    }
  }
}
