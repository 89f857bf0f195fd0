// What's asked of an order's runs. These definitions never run. runs.stet, standings.stet and
// possible_runs.stet prove that they meet them.
import ./breakage { Loss, left_after }
import ./firings { Firing }
import ./jobs { Stage }
import ./lots { Lot, is_entered }
import ./orders { Losses, Order, Piece }
import ./readiness { can_be_made, has_clear_names, is_complete, meets_wishes }
import ./routes { losses_on_route, route }
import ./runs { Run }

pub spec fn expected_of(piece: Piece, runs: [Run], plan: [Firing], losses: Losses) -> Int {
  runs.sum(run => expected_in(run.lot_of(piece.id), losses_on_route(piece, plan, losses)))
}

// It's the last count or the blanks, less the loss of each stage still to come.
pub spec fn expected_in(share: Lot?, losses: [Loss]) -> Int {
  lot = share else return 0
  left_after(lot.counts.last() else lot.blanks, losses[min(lot.counts.size, losses.size)..])
}

pub spec fn packed_of(piece: Piece, runs: [Run], plan: [Firing]) -> Int {
  runs.sum(run => packed_in(run.lot_of(piece.id), route(piece, plan)))
}

// Inspection is the last stage of every route.
pub spec fn packed_in(share: Lot?, stages: [Stage]) -> Int {
  lot = share else return 0
  lot.counts.get(stages.size - 1) else 0
}

// The next run starts just when the order has no problem and some piece is short.
pub spec fn is_started(was: Order, now: [Run], number: Int) -> Bool {
  plan = was.plan() else return now == was.runs
  is_short = any piece in was.pieces {
    expected_of(piece, was.runs, plan, was.losses) < piece.quantity
  }

  if number == was.runs.size + 1 and can_be_made(was) and is_complete(was) and is_short {
    now.last() is some(run)
      and now == was.runs + [run]
      and run.dial == (if was.runs.size == 0 { :tens } else { was.runs[0].dial })
      and every piece in was.pieces { makes_up(run.lot_of(piece.id), piece, was, plan) }
  } else {
    now == was.runs
  }
}

// A piece is in the new run just if it's short, with the fewest blanks that cover its shortfall.
pub spec fn makes_up(share: Lot?, piece: Piece, was: Order, plan: [Firing]) -> Bool {
  short = piece.quantity - expected_of(piece, was.runs, plan, was.losses)
  lot = share else return short <= 0
  losses = losses_on_route(piece, plan, was.losses)
  lot.piece == piece.id
    and lot.quantity == short
    and lot.counts.is_empty()
    and left_after(lot.blanks - 1, losses) < short <= left_after(lot.blanks, losses)
}

// Only the latest run goes, and only if it has no counts.
pub spec fn is_cancelled(was: Order, now: [Run], number: Int) -> Bool {
  may_go = 1 <= number == was.runs.size
    and every lot in was.runs[number - 1].lots { lot.counts.size == 0 }
  now == if may_go { was.runs[..number - 1] } else { was.runs[..] }
}

// A count goes to the run, the piece and the stage that it names, and to no other.
pub spec fn is_counted(
  was: Order,
  now: [Run],
  number: Int,
  piece: Int,
  stage: Stage,
  good: Int?,
) -> Bool {
  now.size == was.runs.size and every i, run in was.runs {
    now[i].dial == run.dial and now[i].lots.size == run.lots.size and every j, lot in run.lots {
      match place_of(was, piece, stage) {
        some(at) if i == number - 1 and run.lots.find_where(it => it.piece == piece) == j =>
          is_entered(lot, now[i].lots[j], at, good)
        else => now[i].lots[j] == lot
      }
    }
  }
}

pub spec fn place_of(order: Order, piece_id: Int, stage: Stage) -> Int? {
  piece = order.pieces.first_where(it => it.id == piece_id) else return none
  plan = order.plan() else return none
  route(piece, plan).find(stage)
}

// The order could have come by these runs. The first has every piece, and all have its dial.
pub spec fn are_possible(runs: [Run], order: Order) -> Bool {
  first = runs.first() else return true
  plan = firings.plan_for(order.layers, first.dial) else return false
  could_be_sent(order)
    and (every piece in order.pieces {
      any lot in first.lots { lot.piece == piece.id }
    })
    and every run in runs {
      run.dial == first.dial and is_run_of(run, order.pieces, plan, order.losses)
    }
}

// The customer's name and the quantities may have changed since, so a problem with those is let by.
pub spec fn could_be_sent(order: Order) -> Bool {
  meets_wishes(order)
    and has_clear_names(order)
    and order.layers.size > 0
    and (every piece in order.pieces { not piece.name.is_blank() })
    and (every layer in order.layers { layer.motif != :cypher or not layer.lettering.is_blank() })
    and every layer in order.layers {
      any piece in order.pieces { not piece.without.has(layer.id) }
    }
}

// It has some of these pieces, and no other.
pub spec fn is_run_of(run: Run, pieces: [Piece], plan: [Firing], losses: Losses) -> Bool {
  run.lots.size > 0 and every lot in run.lots {
    any piece in pieces { is_lot_of(lot, piece, plan, losses) }
  }
}

// It has the fewest blanks for what it was to deliver, and no more counts than stages.
pub spec fn is_lot_of(lot: Lot, piece: Piece, plan: [Firing], losses: Losses) -> Bool {
  on_route = losses_on_route(piece, plan, losses)
  lot.piece == piece.id
    and lot.counts.size <= on_route.size
    and left_after(lot.blanks - 1, on_route) < lot.quantity <= left_after(lot.blanks, on_route)
}
