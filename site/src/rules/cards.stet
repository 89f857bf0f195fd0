// What goes on a route card. A run's card is drawn from a job with the order's whole plan, and
// leaves out whatever none of the run's own pieces has.
import ./firings
import ./jobs { Job, Stage, stages_of }
import ./layers { Layer }
import ./orders { Order }
import ./runs { Run }

// No quantity on the form comes into it, so not even one that's a problem holds the card back. A
// card does name the customer.
pub fn job_for(run: Run, order: Order) -> Job? {
  // The run keeps the order's own firings, even where its pieces could be fired differently.
  claim if result is some(job) {
    job.plan == firings.schedule(order.layers) and job.order.losses == order.losses
  }

  if order.customer.is_blank() { return none }
  Job.of(order.as_made_in(run))
}

// Those of these layers that some piece of the job has, in the same order.
pub fn in_use(layers: [Layer], job: Job) -> List<Layer> {
  claim every layer in layers {
    result.has(layer) == any piece in job.order.pieces { not piece.without.has(layer.id) }
  }

  layers.filter(layer => job.order.pieces.any(piece => piece.carries(layer)))
}

// The stages that some piece of the job goes through.
pub fn stages(job: Job) -> List<Stage> {
  claim every stage in stages_of(job.plan) {
    result.has(stage) == any batch in job.batches { batch.stages.has(stage) }
  }

  stages_of(job.plan).filter(stage => job.batches.any(batch => batch.stages.has(stage)))
}
