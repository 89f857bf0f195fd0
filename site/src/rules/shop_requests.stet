// What's asked of an order's runs. These definitions never run. runs.stet and standings.stet prove
// that they meet them.
import ./breakage { left_after }
import ./firings { Firing }
import ./jobs { Stage }
import ./lots { Lot, is_entered }
import ./orders { Losses, Order, Piece }
import ./readiness { can_be_made, is_complete }
import ./routes { losses_on_route, route }
import ./runs { Run }

// In each run, it's the last count or the blanks, less the loss of each stage still to come.
pub spec fn expected_of(piece: Piece, runs: [Run], plan: [Firing], losses: Losses) -> Int {
  to_come = losses_on_route(piece, plan, losses)
  runs.sum(run => match run.lot_of(piece.id) {
    some(lot) => left_after(lot.counts.last() else lot.blanks, to_come[lot.counts.size..])
    none => 0
  })
}

// Inspection is the last stage of every route.
pub spec fn packed_of(piece: Piece, runs: [Run], plan: [Firing]) -> Int {
  runs.sum(run => match run.lot_of(piece.id) {
    some(lot) => lot.counts.get(route(piece, plan).size - 1) else 0
    none => 0
  })
}

// The next run starts just when the order has no problem and some piece is short.
pub spec fn is_started(was: Order, now: [Run], number: Int) -> Bool {
  plan = firings.schedule(was.layers) else return now == was.runs
  is_short = any piece in was.pieces {
    expected_of(piece, was.runs, plan, was.losses) < piece.quantity
  }

  if number == was.runs.size + 1 and can_be_made(was) and is_complete(was) and is_short {
    now.last() is some(run)
      and now == was.runs + [run]
      and every piece in was.pieces { makes_up(run.lot_of(piece.id), piece, was, plan) }
  } else {
    now == was.runs
  }
}

// A piece is in the new run just if it's short, with the fewest blanks that cover its shortfall.
pub spec fn makes_up(share: Lot?, piece: Piece, was: Order, plan: [Firing]) -> Bool {
  short = piece.quantity - expected_of(piece, was.runs, plan, was.losses)
  lot = share else return short <= 0
  losses = losses_on_route(piece, plan, was.losses)
  lot.piece == piece.id
    and lot.quantity == short
    and lot.counts.is_empty()
    and left_after(lot.blanks - 1, losses) < short <= left_after(lot.blanks, losses)
}

// Only the latest run goes, and only if it has no counts.
pub spec fn is_cancelled(was: Order, now: [Run], number: Int) -> Bool {
  may_go = 1 <= number == was.runs.size
    and every lot in was.runs[number - 1].lots { lot.counts.size == 0 }
  now == if may_go { was.runs[..number - 1] } else { was.runs[..] }
}

// A count goes to the run, the piece and the stage that it names, and to no other.
pub spec fn is_counted(
  was: Order,
  now: [Run],
  number: Int,
  piece: Int,
  stage: Stage,
  good: Int?,
) -> Bool {
  now.size == was.runs.size and every i, run in was.runs {
    now[i].lots.size == run.lots.size and every j, lot in run.lots {
      match place_of(was, piece, stage) {
        some(at) if i == number - 1 and run.lots.find_where(it => it.piece == piece) == j =>
          is_entered(lot, now[i].lots[j], at, good)
        else => now[i].lots[j] == lot
      }
    }
  }
}

pub spec fn place_of(order: Order, piece_id: Int, stage: Stage) -> Int? {
  piece = order.pieces.first_where(it => it.id == piece_id) else return none
  plan = firings.schedule(order.layers) else return none
  route(piece, plan).find(stage)
}
