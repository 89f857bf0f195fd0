// Everything that the page works out from an order.
import fields
import ./firings { Firing }
import ./jobs { Batch, Job }
import ./orders { Order }
import ./problems { Problem }
import ./readiness { can_be_forecast, can_be_made, is_complete }
import ./routes
import ./shop_requests { expected_of, packed_of }
import ./soundness
import ./standings { Standing }

// The plan and the batches are shown as soon as they're known, but the job waits until there are
// no problems at all. There's a batch for every piece or for none, so a total never falls short.
// There's a standing for every piece once the order has a run, even if it has a problem.
pub data Review {
  plan: List<Firing>?,
  batches: List<Batch>,
  problems: List<Problem>,
  job: Job?,
  standings: List<Standing>,
}

pub fn Review.of(order: Order) -> Review {
  // An order gets its papers unless something is wrong with it, and then the clerk is told what.
  claim (result.job is not none) == (can_be_made(order) and is_complete(order))
  claim (result.job is not none) == result.problems.is_empty()

  // The papers have the firings and the forecast that the form shows.
  claim if result.job is some(job) {
    job.order == order and result.plan == job.plan and result.batches == job.batches
  }

  // The form has them right even while the papers are held back.
  claim result.plan == order.plan()
  claim if result.plan is some(shown) { soundness.is_sound(shown, order.layers) }
  claim if can_be_forecast(order) {
    result.plan is some(shown) and routes.are_batches_for(result.batches, order, shown)
  } else {
    result.batches.is_empty()
  }

  claim if order.runs.size > 0 and result.plan is some(shown) {
    result.standings.size == order.pieces.size and every at, piece in order.pieces {
      result.standings[at].piece == piece
        and result.standings[at].expected == expected_of(piece, order.runs, shown, order.losses)
        and result.standings[at].packed == packed_of(piece, order.runs, shown)
    }
  }

  plan = order.plan()
  batches = if plan is some(known) { jobs.batches_for(order, known) else [] } else { [] }
  found = problems.find(order)
  Review {
    plan,
    batches,
    problems: found,
    job: if found.is_empty() { Job.of(order) } else { none },
    standings: match plan {
      some(known) if order.is_sent() => order.pieces.map(piece => standings.of(piece, order, known))
      else => []
    },
  }
}

// The ids of the layers that a later firing would ruin.
pub fn Review.ruined(self) -> List<Int> {
  @problems.filter_map(problem => if problem is :too_hot(chain) { chain[0].id } else { none })
}

pub fn Review.is_short(self) -> Bool { @standings.any(it => it.short() > 0) }

pub table State | label: Str       | tone: Literal {
  ready         | "Ready"          | "success"
  in_the_shop   | "In the shop"    | "primary"
  short         | "Short"          | "warning"
  complete      | "Complete"       | "success"
  unfinished    | "Unfinished"     | "muted"
  queried       | "Has a problem"  | "warning"
  impossible    | "Can't be fired" | "danger"
}

pub State is fields.Fields

pub fn Review.state(self) -> State {
  spec is_in_work = @job is some(job) and job.order.runs.size > 0
  spec is_packed = every it in @standings { it.packed >= it.piece.quantity }
  spec is_short = any it in @standings { it.expected < it.piece.quantity }
  claim (result == :complete) == (is_in_work and is_packed)
  claim (result == :short) == (is_in_work and not is_packed and is_short)
  claim (result == :in_the_shop) == (is_in_work and not is_packed and not is_short)

  if @job is some(job) {
    if not job.order.is_sent() { return :ready }
    if @standings.all(it => it.packed >= it.piece.quantity) { return :complete }
    return if @is_short() { :short } else { :in_the_shop }
  }

  if @plan is none { return :impossible }
  if @problems.all(problem => problem is :missing(_)) { :unfinished } else { :queried }
}
