// Lemmas for the claim that no sound plan has fewer firings than `firings.schedule` finds. They
// compare it with any rival plan, and show that the rival never gets ahead.
import ./firings { Firing, can_join }
import ./layers { Layer }
import ./soundness { is_sound }

// The rival hasn't fired any of these layers in its first `count` firings.
pub spec fn is_yet_to_fire(rival: [Firing], count: Int, layers: [Layer]) -> Bool {
  every layer in layers {
    every at, firing in rival {
      if at < count { not firing.layers.has(layer) }
    }
  }
}

// One round of scheduling split `waiting` into a load and what's left, at the heat that the most
// demanding of them needs.
pub data Round { waiting: List<Layer>, heat: Int, load: List<Layer>, left: List<Layer> }

pub spec fn Round.is_full(self, layers: [Layer]) -> Bool {
  (every layer in @waiting { layers.has(layer) })
    and (every layer in @load { @waiting.has(layer) })
    and (every layer in @left {
      @waiting.has(layer) and not can_join(layer, @load, @left, @heat)
    })
    and (any layer in @waiting { layer.low == @heat })
}

// What a full load leaves out, the rival can't have in its next firing either.
pub proof fn rival_leaves_out(rival: [Firing], layers: [Layer], done: Int, round: Round) {
  require is_sound(rival, layers) and round.is_full(layers) and done >= 0
  require is_yet_to_fire(rival, done, round.waiting)
  claim is_yet_to_fire(rival, done + 1, round.left)

  if done < rival.size {
    starts_without(rival, layers, done, round, rival[done].layers.size)
  }
}

// The same, for the first `count` layers of that firing. A layer was left out for the heat, or for
// one beneath it, and the rival faces the same heat and has to put the same layer on first.
proof fn starts_without(rival: [Firing], layers: [Layer], done: Int, round: Round, count: Int) {
  require is_sound(rival, layers) and round.is_full(layers) and 0 <= done < rival.size
  require is_yet_to_fire(rival, done, round.waiting) and 0 <= count <= rival[done].layers.size
  claim every place in 0..count { not round.left.has(rival[done].layers[place]) }

  if count > 0 {
    starts_without(rival, layers, done, round, count - 1)
    prove every layer in round.waiting {
      any at in done..rival.size { rival[at].layers.has(layer) }
    }

    spec last = rival[done].layers[count - 1]
    prove round.heat <= last.high
    prove every lower in round.waiting {
      if last.covers(lower) { lower.takes_cover_unfired and not round.left.has(lower) }
    }
  }
}

// If a full load is empty, the rival never fires what's waiting, however many firings it has.
pub proof fn rival_is_stuck_too(rival: [Firing], layers: [Layer], count: Int, round: Round) {
  require is_sound(rival, layers) and round.is_full(layers) and count >= 0
  require every layer in round.waiting { round.left.has(layer) }
  claim is_yet_to_fire(rival, count, round.waiting)

  if count > 0 {
    rival_is_stuck_too(rival, layers, count - 1, round)
    rival_leaves_out(rival, layers, count - 1, round)
  }
}
