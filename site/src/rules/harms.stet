// What must never happen to a job, in the terms of those who would suffer it. These go by the
// figures that are printed on the papers, and use none of the definitions in soundness.stet.
import ./jobs { Job }

// The gilder never opens the kiln to find that a later firing has burnt an earlier layer.
pub proof fn no_layer_is_burnt(job: Job) {
  claim every at, firing in job.plan {
    every layer in firing.layers {
      every later in job.plan[at..] { later.heat() <= layer.high }
    }
  }
}

// The customer never gets a service with a layer that was forgotten, or that rubs off.
pub proof fn no_layer_is_underfired(job: Job) {
  claim every layer in job.order.layers {
    any firing in job.plan { firing.layers.has(layer) and firing.heat() >= layer.low }
  }
}

// A stage can lose its whole stated share, with no help from rounding, and the shop still has
// enough to go on with. What comes out of the last stage is what the customer ordered.
pub proof fn no_order_is_short(job: Job) {
  claim every at, piece in job.order.pieces { job.batches[at].counts.last() == piece.quantity }
  claim every batch in job.batches {
    every at, stage in batch.stages {
      batch.counts[at] * (1000 - stage.loss(job.plan, job.order.losses).units)
        >= batch.counts[at + 1] * 1000
    }
  }
}

// A customer who asked for microwave-safe china never gets any with metal on it.
pub proof fn nothing_sparks(job: Job) {
  claim if job.order.wishes.has(:microwave) {
    every layer in job.order.layers { not layer.material.has_metal }
  }
}
