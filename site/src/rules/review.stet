// Everything that the page works out from an order.
import fields
import ./firings { Firing }
import ./jobs { Batch, Job }
import ./layers { Layer }
import ./orders { Order }
import ./problems { Problem }
import ./soundness

// The plan and the batches are shown as soon as they're known, but the job waits until there are
// no problems at all. There's a batch for every piece or for none, so a total never falls short.
pub data Review { plan: List<Firing>?, batches: List<Batch>, problems: List<Problem>, job: Job? }

pub fn Review.of(order: Order) -> Review {
  claim if result.job is some(job) { job.order == order }
  claim if result.plan is some(shown) { soundness.is_sound(shown, order.layers) }

  plan = firings.schedule(order.layers)
  batches = if plan is some(known) { jobs.batches_for(order, known) else [] } else { [] }
  found = problems.find(order)
  Review {
    plan,
    batches,
    problems: found,
    job: if found.is_empty() { Job.of(order) } else { none },
  }
}

// The layers of these firings, in the order that they go on.
pub fn layers_of(plan: [Firing]) -> List<Layer> { plan.flat_map(firing => firing.layers) }

// The layers in an order to draw them in, even if they can't be fired.
pub fn bottom_up(layers: [Layer]) -> List<Layer> {
  if firings.schedule(layers) is some(plan) { return layers_of(plan) }
  layers.sorted_by(layer => -problems.chains_up_from(layer, layers).size)
}

// The ids of the layers that a later firing would ruin.
pub fn Review.ruined(self) -> List<Int> {
  @problems.filter_map(problem => if problem is :too_hot(chain) { chain[0].id } else { none })
}

pub table State | label: Str       | tone: Literal {
  ready         | "Ready"          | "success"
  unfinished    | "Unfinished"     | "muted"
  queried       | "Has a problem"  | "warning"
  impossible    | "Can't be fired" | "danger"
}

pub State is fields.Fields

pub fn Review.state(self) -> State {
  if @job is not none { return :ready }
  if @plan is none { return :impossible }
  if @problems.all(problem => problem is :missing(_)) { :unfinished } else { :queried }
}
