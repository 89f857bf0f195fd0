// What the brief asks of a plan of firings. These definitions never run, and say nothing about how
// a plan is found. firings.stet proves that its plans meet them.
import ./firings { Firing }
import ./layers { Layer }

pub spec fn is_sound(plan: [Firing], layers: [Layer]) -> Bool {
  fires_each_once(plan, layers) and matures_all(plan) and ruins_none(plan) and keeps_order(plan)
}

pub spec fn fires_each_once(plan: [Firing], layers: [Layer]) -> Bool {
  is_permutation(plan.flat_map(firing => firing.layers), layers)
}

// The dial has no bearing on which layers a plan fires.
pub proof fn have_same_layers(one: [Firing], other: [Firing]) {
  require one.size == other.size and every at, firing in one { firing.layers == other[at].layers }
  claim one.flat_map(firing => firing.layers) == other.flat_map(firing => firing.layers)

  if one.size > 0 {
    have_same_layers(one[..one.size - 1], other[..other.size - 1])
  }
}

// Even at the bottom of its window, a firing is hot enough for each layer in it.
pub spec fn matures_all(plan: [Firing]) -> Bool {
  every firing in plan {
    firing.coolest <= firing.hottest
      and every layer in firing.layers { layer.low <= firing.coolest }
  }
}

// Even at the top of its window, no firing is too hot for a layer in it or in an earlier one.
pub spec fn ruins_none(plan: [Firing]) -> Bool {
  every later in 0..plan.size {
    every earlier in 0..=later {
      every layer in plan[earlier].layers { plan[later].hottest <= layer.high }
    }
  }
}

// No layer covers one that's in a later firing.
pub spec fn keeps_order(plan: [Firing]) -> Bool {
  (every firing in plan { is_in_order(firing.layers) }) and every later in 0..plan.size {
    every earlier in 0..later { none_covers(plan[earlier].layers, plan[later].layers) }
  }
}

pub spec fn none_covers(first: [Layer], afterward: [Layer]) -> Bool {
  every upper in first {
    every lower in afterward { not upper.beneath.has(lower.id) }
  }
}

// Within a firing, a layer only covers one that went on before it and takes cover unfired.
pub spec fn is_in_order(load: [Layer]) -> Bool {
  every i, upper in load {
    every j, lower in load {
      if upper.beneath.has(lower.id) { j < i and lower.takes_cover_unfired }
    }
  }
}

// No multiple of 10 is nearer the exact middle of the window, or as near and cooler. If the window
// has none, or the firing goes by degrees, the setting is the middle, rounded down.
pub spec fn is_setting(heat: Int, firing: Firing) -> Bool {
  if firing.dial == :degrees or not has_step(firing) {
    return heat == (firing.coolest + firing.hottest) / 2
  }

  heat % 10 == 0 and every step: Int {
    if step % 10 == 0 and step != heat {
      off_middle(heat, firing) < off_middle(step, firing)
        or (off_middle(heat, firing) == off_middle(step, firing) and heat < step)
    }
  }
}

// The last step at or below the top of the window isn't below its bottom.
spec fn has_step(firing: Firing) -> Bool { firing.hottest - firing.hottest % 10 >= firing.coolest }

// It's in half degrees.
spec fn off_middle(heat: Int, firing: Firing) -> Int {
  max(2 * heat - firing.coolest - firing.hottest, firing.coolest + firing.hottest - 2 * heat)
}
