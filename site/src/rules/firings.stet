// Groups layers into firings. Each firing is just hot enough for the most demanding layer that's
// still waiting, and takes every layer that can stand that heat and has nothing left to wait for.
import ./chains { has_fault }
import ./fewest { Round, is_yet_to_fire }
import ./layers { Layer }
import ./materials { Celsius }
import ./soundness { is_in_order, is_sound, keeps_order, matures_all, none_covers, ruins_none }

// How finely the kiln is set. Only an order that was sent before there were steps goes by degrees.
pub type Dial = tens | degrees

const dial_step = 10

// The layers are in the order that they go on. The kiln may peak anywhere from `coolest` to
// `hottest`, whatever the other firings do within their own windows.
pub data Firing { layers: List<Layer>, coolest: Celsius, hottest: Celsius, dial: Dial = :tens }

// The kiln is set near the middle of the window, which leaves the most room for it to stray. If no
// step of the dial is in the window, it's set between two, since either would spoil a layer.
pub fn Firing.heat(self) -> Int {
  claim if @coolest <= @hottest { @coolest <= result <= @hottest }
  claim soundness.is_setting(result, self)

  // The middle may be a half degree, so it's kept doubled. A tie goes to the cooler step.
  twice_middle = @coolest + @hottest
  nearest = (twice_middle + dial_step - 1) / (2 * dial_step) * dial_step
  if @dial == :tens and @coolest <= nearest <= @hottest { nearest } else { twice_middle / 2 }
}

// A firing that's set this hot softens the glaze, and has a rate of loss of its own.
pub const hard_firing_heat = 1000

pub fn Firing.is_hard(self) -> Bool { @heat() >= hard_firing_heat }

// The layers are grouped first, so the dial has no say in that.
pub fn plan_for(layers: [Layer], dial: Dial) -> List<Firing>? {
  claim (result is none) == (schedule(layers) is none)
  claim if result is some(plan) and schedule(layers) is some(grouped) {
    plan.size == grouped.size and every at, firing in plan {
      (firing.layers, firing.coolest, firing.hottest, firing.dial)
        == (grouped[at].layers, grouped[at].coolest, grouped[at].hottest, dial)
    }
  }

  claim if result is some(plan) { is_sound(plan, layers) }

  proof if schedule(layers) is some(grouped) {
    soundness.have_same_layers(grouped.map(firing => Firing { ..firing, dial }), grouped)
  }

  (try schedule(layers)).map(firing => Firing { ..firing, dial })
}

// Returns none if the layers can't be fired in any order.
pub fn schedule(layers: [Layer]) -> List<Firing>? {
  claim if result is some(plan) { is_sound(plan, layers) }

  // Nothing that could be fired is refused, and no other plan has fewer firings.
  claim every rival: List<Firing> {
    if is_sound(rival, layers) { result is some(plan) and plan.size <= rival.size }
  }

  claim (result is none) == has_fault(layers)
  claim terminates

  var waiting: List<Layer> = layers
  var firings = List<Firing>()
  while waiting.max_by(layer => layer.low) is some(most_demanding) {
    invariant is_permutation(firings.flat_map(firing => firing.layers) + waiting, layers)
    invariant matures_all(firings) and ruins_none(firings) and keeps_order(firings)
    invariant every firing in firings { none_covers(firing.layers, waiting) }
    invariant every firing in firings {
      every layer in waiting { layer.low <= firing.coolest }
    }

    // No rival gets ahead: whatever is still waiting here, it hasn't fired yet either.
    invariant every rival: List<Firing> {
      if is_sound(rival, layers) {
        firings.size <= rival.size and is_yet_to_fire(rival, firings.size, waiting)
      }
    }

    decreases waiting.size

    coolest = most_demanding.low
    spec before = waiting
    spec top = most_demanding
    load = take_load(edit waiting, coolest)
    spec round = Round { waiting: before, heat: coolest, load, left: waiting }
    prove round.is_full(layers)
    prove every rival: List<Firing> {
      if is_sound(rival, layers) {
        not load.is_empty() and is_yet_to_fire(rival, firings.size + 1, waiting)
      }
    } by {
      if is_sound(rival, layers) {
        if load.is_empty() { fewest.rival_is_stuck_too(rival, layers, rival.size, round) }
        fewest.rival_leaves_out(rival, layers, firings.size, round)
      }
    }

    // If nothing could join the load, nothing ever will.
    proof if load.is_empty() { chains.stuck_round_has_fault(layers, round, [top]) }
    most_delicate = try load.min_by(layer => layer.high)
    hottest = min(most_delicate.high, firings.last()?.hottest else most_delicate.high)
    firings.push(Firing { layers: load, coolest, hottest })
  }

  proof chains.sound_plan_has_no_fault(firings, layers)
  firings
}

// Takes from `waiting` all that can go into one firing at this heat.
fn take_load(edit waiting: List<Layer>, heat: Int) -> List<Layer> {
  claim is_permutation(result + waiting, old waiting)
  claim every layer in result { heat <= layer.high }
  claim is_in_order(result) and none_covers(result, waiting)
  claim every layer in waiting { not can_join(layer, result, waiting, heat) }

  var load = List<Layer>()
  while waiting.find_where(layer => can_join(layer, load, waiting, heat)) is some(at) {
    invariant is_in_order(load) and none_covers(load, waiting)

    load.push(waiting.remove(at))
  }

  load
}

pub fn can_join(layer: Layer, load: [Layer], waiting: [Layer], heat: Int) -> Bool {
  heat <= layer.high
    and waiting.all(other => not layer.covers(other))
    and load.all(other => other.takes_cover_unfired or not layer.covers(other))
}
