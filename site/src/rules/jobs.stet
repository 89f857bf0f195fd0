// A job is an order that can go to the shop. The confirmation and the route card are only ever
// drawn from one, so they can't be issued for an order that breaks the rules.
import ./breakage { Loss, Quantity }
import ./firings { Firing }
import ./names
import ./orders { Losses, Order, Piece }
import ./problems
import ./readiness
import ./routes { firings_of, are_batches_for, is_batch_for, has_forecast, route, stated_loss }
import ./soundness { is_sound }

// A place where pieces are lost. A firing is known by its position in the plan.
pub type Stage = sorting | firing(Size) | inspection

pub fn stages_of(plan: [Firing]) -> List<Stage> {
  claim result.size == plan.size + 2
    and result[0] == :sorting
    and result[plan.size + 1] == :inspection
  claim every at in 0..plan.size { result[at + 1] == :firing(at) }

  var stages: List<Stage> = [:sorting]
  for at in 0..plan.size { stages.push(:firing(at)) }
  stages.push(:inspection)
  stages
}

pub fn Stage.loss(self, plan: [Firing], losses: Losses) -> Loss {
  claim result == stated_loss(self, plan, losses)

  // A firing is charged by the very setting that the form and the route card give it.
  claim if self is :firing(at) and at < plan.size {
    result == if plan[at].heat() >= 1000 { losses.hard_firing } else { losses.enamel_firing }
  }

  match self {
    :sorting => losses.sorting
    :firing(at) => if plan.get(at)?.is_hard() == true {
      losses.hard_firing
    } else {
      losses.enamel_firing
    }
    :inspection => losses.inspection
  }
}

// A piece stays out of a firing that has none of its layers.
pub fn stages_for(piece: Piece, plan: [Firing]) -> List<Stage> {
  claim result == route(piece, plan)

  var stages: List<Stage> = [:sorting]
  for at, firing in plan {
    invariant stages == [Stage.sorting] + firings_of(piece, plan, at)

    if firing.layers.any(layer => piece.carries(layer)) { stages.push(:firing(at)) }
  }

  stages.push(:inspection)
  stages
}

pub fn losses_for(piece: Piece, plan: [Firing], losses: Losses) -> List<Loss> {
  claim result == routes.losses_on_route(piece, plan, losses)

  stages_for(piece, plan).map(stage => stage.loss(plan, losses))
}

// One shape's way through the shop. `forecast` has the number that go into each stage, and then the
// number that are delivered.
pub data Batch { piece: Piece, stages: List<Stage>, forecast: List<Quantity> }
  where forecast.size == stages.size + 1

pub fn Batch.blanks(self) -> Quantity { @forecast[0] }

// How many go into a stage, and how many should come out. It's none for a stage that's skipped.
pub fn Batch.passage(self, stage: Stage) -> (Quantity, Quantity)? {
  at = try @stages.find(stage)
  (@forecast[at], @forecast[at + 1])
}

// Returns none if the piece would take too many blanks.
pub fn batch_for(piece: Piece, plan: [Firing], losses: Losses) -> Batch? {
  claim if result is some(batch) { is_batch_for(batch, piece, plan, losses) }
  claim (result is not none) == has_forecast(piece, plan, losses)

  stages = stages_for(piece, plan)
  forecast = try breakage.forecast(piece.quantity, stages.map(stage => stage.loss(plan, losses)))
  Batch { piece, stages, forecast }
}

// Returns none unless every piece has a forecast.
pub fn batches_for(order: Order, plan: [Firing]) -> List<Batch>? {
  claim (result is not none)
    == every piece in order.pieces { has_forecast(piece, plan, order.losses) }
  claim if result is some(found) { are_batches_for(found, order, plan) }

  var batches = List<Batch>()
  for piece in order.pieces { batches.push(try batch_for(piece, plan, order.losses)) }
  batches
}

pub type Job {
  pub readonly order: Order,
  pub readonly plan: List<Firing>,
  pub readonly batches: List<Batch>,
}
  claim is_sound(@plan, @order.layers)
  claim are_batches_for(@batches, @order, @plan)
  // Every layer stands up to everything that the customer asked for.
  claim every wish in @order.wishes {
    every layer in @order.layers { layer.suits(wish) }
  }
  // The shop can tell every layer from the others, and every piece.
  claim names.all_differ(@order.layer_titles()) and names.all_differ(@order.piece_titles())

pub fn Job.of(order: Order) -> Job? {
  claim (result is not none) == readiness.can_be_made(order)
  claim if result is some(job) {
    job.order == order and order.plan() == job.plan and batches_for(order, job.plan) == job.batches
  }

  if not problems.is_workable(order) { return none }
  plan = try order.plan()
  batches = try batches_for(order, plan)
  Job { order, plan, batches }
}
