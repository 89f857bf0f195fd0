// What's asked of a piece's way through the shop. These definitions never run, and call none of the
// code that they judge. jobs.stet proves that its batches meet them.
import ./breakage { Loss, is_forecast, left_after }
import ./firings { Firing }
import ./jobs { Batch, Stage }
import ./orders { Losses, Order, Piece }

// A piece is sorted, then fired in each firing that has one of its layers, and then inspected.
pub spec fn route(piece: Piece, plan: [Firing]) -> List<Stage> {
  claim is_in_turn(result)

  [Stage.sorting] + firings_of(piece, plan, plan.size) + [Stage.inspection]
}

// Those of the plan's first `count` firings that the piece goes through.
pub spec fn firings_of(piece: Piece, plan: [Firing], count: Int) -> List<Stage> {
  claim every stage in result { stage is :firing(at) and at < count }
  claim is_in_turn(result)

  if count <= 0 or count > plan.size { return [] }
  earlier = firings_of(piece, plan, count - 1)
  is_in = any layer in plan[count - 1].layers { not piece.without.has(layer.id) }
  if is_in { earlier + [Stage.firing(count - 1)] } else { earlier }
}

// A piece's quantity has no bearing on its firings.
pub proof fn route_goes_by_layers(one: Piece, other: Piece, plan: [Firing], count: Int) {
  require one.without == other.without
  claim firings_of(one, plan, count) == firings_of(other, plan, count)

  if count > 0 { route_goes_by_layers(one, other, plan, count - 1) }
}

pub spec fn is_in_turn(stages: [Stage]) -> Bool {
  every later in 0..stages.size {
    every earlier in 0..later { comes_before(stages[earlier], stages[later]) }
  }
}

spec fn comes_before(first: Stage, second: Stage) -> Bool {
  match (first, second) {
    (:firing(earlier), :firing(later)) => earlier < later
    (:sorting, :firing(_) | :inspection) | (:firing(_), :inspection) => true
    else => false
  }
}

// A firing is set to 1000 °C or more if its middle is that hot. In steps it also is if its middle
// is over 995, and its window has 1000 in it.
spec fn is_set_hard(firing: Firing) -> Bool {
  twice_middle = firing.coolest + firing.hottest
  twice_middle >= 2 * 1000
    or (firing.dial == :tens
      and twice_middle > 2 * 995
      and firing.coolest <= 1000 <= firing.hottest)
}

pub spec fn stated_loss(stage: Stage, plan: [Firing], losses: Losses) -> Loss {
  match stage {
    :sorting => losses.sorting
    :firing(at) if at < plan.size and is_set_hard(plan[at]) => losses.hard_firing
    :firing(_) => losses.enamel_firing
    :inspection => losses.inspection
  }
}

pub spec fn losses_on_route(piece: Piece, plan: [Firing], losses: Losses) -> List<Loss> {
  route(piece, plan).map(stage => stated_loss(stage, plan, losses))
}

pub spec fn is_batch_for(batch: Batch, piece: Piece, plan: [Firing], losses: Losses) -> Bool {
  batch.piece == piece
    and batch.stages == route(piece, plan)
    and is_forecast(batch.forecast, piece.quantity, losses_on_route(piece, plan, losses))
}

pub spec fn are_batches_for(batches: [Batch], order: Order, plan: [Firing]) -> Bool {
  batches.size == order.pieces.size
    and every at, piece in order.pieces { is_batch_for(batches[at], piece, plan, order.losses) }
}

// A million blanks would be enough.
pub spec fn has_forecast(piece: Piece, plan: [Firing], losses: Losses) -> Bool {
  left_after(1_000_000, losses_on_route(piece, plan, losses)) >= piece.quantity
}
