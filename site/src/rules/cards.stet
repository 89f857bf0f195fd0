// What goes on a route card. A run's card is drawn from a job with the order's whole plan, and
// leaves out whatever none of the run's own pieces has.
import ./firings { Firing }
import ./jobs { Batch, Job, Stage, stages_of }
import ./layers { Layer }
import ./orders { Losses, Order, Piece }
import ./routes
import ./runs { Run }
import ./shop_requests { is_run_of }

// No quantity on the form comes into it, so not even one that's a problem holds the card back. A
// card does name the customer.
pub fn job_for(run: Run, order: Order) -> Job? {
  // The run keeps the order's own firings, even where its pieces could be fired differently.
  claim if result is some(job) {
    job.plan == order.plan() and job.order.losses == order.losses
  }

  // However the quantities have changed, the card has just the run's own pieces, and tells the shop
  // to draw the blanks that the run was started with.
  claim if result is some(job) and is_run_of(run, order.pieces, job.plan, order.losses) {
    (every batch in job.batches { is_as_started(batch, run) }) and every lot in run.lots {
      any batch in job.batches { batch.piece.id == lot.piece }
    }
  }

  if order.customer.is_blank() { return none }
  job = try Job.of(order.as_made_in(run))

  // The steps match each batch with its lot, and then each lot with a batch.
  spec is_own = is_run_of(run, order.pieces, job.plan, order.losses)
  prove every at, own in job.order.pieces {
    if is_own { is_as_started(job.batches[at], run) }
  } by {
    if is_own and order.pieces.first_where(it => it.id == own.id) is some(piece) {
      prove run.share_of(piece) == own
      prove every other in order.pieces { other.id != piece.id or other == piece }
      prove routes.is_batch_for(job.batches[at], own, job.plan, order.losses)
      draws_as_started(job.batches[at], piece, run, order.pieces, job.plan, order.losses)
    }
  }

  prove every lot in run.lots {
    if is_own {
      any own in job.order.pieces { own.id == lot.piece }
    }
  }

  job
}

spec fn is_as_started(batch: Batch, run: Run) -> Bool {
  run.lot_of(batch.piece.id) is some(lot)
    and batch.forecast[0] == lot.blanks
    and batch.piece.quantity == lot.quantity
}

// Only one number of blanks is the fewest for a quantity.
proof fn draws_as_started(
  batch: Batch,
  piece: Piece,
  run: Run,
  pieces: [Piece],
  plan: [Firing],
  losses: Losses,
) {
  require is_run_of(run, pieces, plan, losses)
  require every other in pieces { other.id != piece.id or other == piece }
  require run.share_of(piece) == batch.piece
    and routes.is_batch_for(batch, batch.piece, plan, losses)
  claim is_as_started(batch, run)

  // The run's share of the piece has another quantity, but the same route and so the same losses.
  routes.route_goes_by_layers(piece, batch.piece, plan, plan.size)
}

// Those of these layers that some piece of the job has, in the same order.
pub fn in_use(layers: [Layer], job: Job) -> List<Layer> {
  claim every layer in layers {
    result.has(layer) == any piece in job.order.pieces { not piece.without.has(layer.id) }
  }

  layers.filter(layer => job.order.pieces.any(piece => piece.carries(layer)))
}

// The stages that some piece of the job goes through.
pub fn stages(job: Job) -> List<Stage> {
  claim every stage in stages_of(job.plan) {
    result.has(stage) == any batch in job.batches { batch.stages.has(stage) }
  }

  stages_of(job.plan).filter(stage => job.batches.any(batch => batch.stages.has(stage)))
}
