// What must never happen to a job, in the terms of those who would suffer it. These go by the
// figures that are printed on the papers, and use none of the definitions in soundness.stet.
import ./breakage { left_after }
import ./firings { Firing }
import ./jobs { Job }
import ./orders { Order }
import ./pairs
import ./routes
import ./runs { Run }
import ./shop_requests { expected_of, is_started }

// The gilder never opens the kiln to find that a later firing has burnt an earlier layer.
pub proof fn no_layer_is_burnt(job: Job) {
  claim every at, firing in job.plan {
    every layer in firing.layers {
      every later in job.plan[at..] { later.heat() <= layer.high }
    }
  }
}

// The customer never gets a service with a layer that was forgotten, or that rubs off.
pub proof fn no_layer_is_underfired(job: Job) {
  claim every layer in job.order.layers {
    any firing in job.plan { firing.layers.has(layer) and firing.heat() >= layer.low }
  }
}

// Unless its order was sent before there were steps, the shop is never given a setting that isn't
// on the dial when one that is would have done.
pub proof fn no_setting_is_left_to_guess(order: Order) {
  claim if order.runs.all(run => run.dial == :tens) and order.plan() is some(plan) {
    every firing in plan {
      firing.heat() % 10 == 0 or every heat in firing.coolest..=firing.hottest { heat % 10 != 0 }
    }
  }
}

// A stage can lose its whole stated share, with no help from rounding, and the shop still has
// enough to go on with. What comes out of the last stage is what the customer ordered.
pub proof fn no_order_is_short(job: Job) {
  claim every at, piece in job.order.pieces { job.batches[at].forecast.last() == piece.quantity }
  claim every batch in job.batches {
    every at, stage in batch.stages {
      batch.forecast[at] * (1000 - stage.loss(job.plan, job.order.losses).units)
        >= batch.forecast[at + 1] * 1000
    }
  }
}

// No line of the route card makes less allowance than the works stated for that kind of firing, and
// a piece is kept out of a firing only if it has none of the layers in it.
pub proof fn no_firing_is_undercharged(job: Job) {
  claim every batch in job.batches {
    every at, firing in job.plan {
      match batch.passage(:firing(at)) {
        some((going_in, coming_out)) => if firing.heat() >= 1000 {
          going_in * (1000 - job.order.losses.hard_firing.units) >= coming_out * 1000
        } else {
          going_in * (1000 - job.order.losses.enamel_firing.units) >= coming_out * 1000
        }
        none => every layer in firing.layers { batch.piece.without.has(layer.id) }
      }
    }
  }
}

// The shop never pays for a stage twice, or is sent back to an earlier firing. The blanks that it
// draws are what goes into sorting, and the order is what comes out of inspection.
pub proof fn no_stage_is_repeated(job: Job) {
  claim every batch in job.batches { routes.is_in_turn(batch.stages) }
  claim every batch in job.batches {
    (batch.passage(:sorting) is some((drawn, _)) and drawn == batch.blanks())
      and (batch.passage(:inspection) is some((_, packed)) and packed == batch.piece.quantity)
  }
}

// When the route card names a piece or a layer, the shop never has two to choose from.
pub proof fn no_name_is_ambiguous(job: Job) {
  claim every i, one in job.order.pieces {
    every j, other in job.order.pieces { i == j or one.title() != other.title() }
  }

  claim every i, one in job.order.layers {
    every j, other in job.order.layers { i == j or one.title() != other.title() }
  }
}

// The shop is never told both to put a layer over another and to keep the two clear. What it's told
// about one layer of a pair, it's told about the other, and the customer is promised it.
pub proof fn no_pair_is_contradicted(order: Order) {
  claim every one in order.layers {
    every other in order.layers {
      if pairs.to_avoid(one, order).has(other) {
        not one.beneath.has(other.id)
          and not other.beneath.has(one.id)
          and pairs.to_avoid(other, order).has(one)
          and pairs.to_promise(order).any(pair => pair.has(one.id) and pair.has(other.id))
      }
    }
  }
}

// A customer who asked for microwave-safe china never gets any with metal on it.
pub proof fn nothing_sparks(job: Job) {
  claim if job.order.wishes.has(:microwave) {
    every layer in job.order.layers { not layer.material.has_metal }
  }
}

// Once a run has been started, no piece is expected short, and the works hasn't drawn one blank
// more than it needed for that. edits.stet claims `is_started` of every start.
pub proof fn no_run_is_short_or_wasteful(was: Order, now: [Run], number: Int, plan: [Firing]) {
  require is_started(was, now, number) and now.size > was.runs.size
  require was.plan() is some(own) and own == plan
  claim every piece in was.pieces { expected_of(piece, now, plan, was.losses) >= piece.quantity }
  claim every piece in was.pieces {
    if now[now.size - 1].lot_of(piece.id) is some(lot) {
      with_one_fewer = left_after(lot.blanks - 1, routes.losses_on_route(piece, plan, was.losses))
      expected_of(piece, was.runs, plan, was.losses) + with_one_fewer < piece.quantity
    }
  }
}
