// Finds out whether an order could have come by its runs and counts. A file or a saved book with
// others is refused. Run's and Lot's own claims cover a repeated piece, and how counts fall.
import ./breakage { remaining }
import ./firings { Firing }
import ./jobs
import ./lots { Lot }
import ./orders { Losses, Order, Piece }
import ./problems
import ./routes
import ./runs { Run }
import ./shop_requests { are_possible, could_be_sent, is_lot_of, is_run_of }

pub fn has_possible_runs(order: Order) -> Bool {
  claim result == are_possible(order.runs, order)

  first = order.runs.first() else return true
  plan = order.plan() else return false
  problems.has_sound_pattern(order)
    and order.pieces.all(piece => first.lots.any(lot => lot.piece == piece.id))
    and order.runs.all(run => run.dial == first.dial)
    and order.runs.all(run => run_fits(run, order.pieces, plan, order.losses))
}

fn run_fits(run: Run, pieces: [Piece], plan: [Firing], losses: Losses) -> Bool {
  claim result == is_run_of(run, pieces, plan, losses)

  not run.lots.is_empty()
    and run.lots.all(lot => pieces.any(piece => lot_fits(lot, piece, plan, losses)))
}

fn lot_fits(lot: Lot, piece: Piece, plan: [Firing], losses: Losses) -> Bool {
  claim result == is_lot_of(lot, piece, plan, losses)

  if lot.piece != piece.id { return false }
  on_route = jobs.losses_for(piece, plan, losses)
  lot.counts.size <= on_route.size
    and remaining(lot.blanks - 1, on_route) < lot.quantity <= remaining(lot.blanks, on_route)
}

// Whether runs are possible rests only on the parts of an order that they fix.
pub proof fn stay_possible(runs: [Run], was: Order, now: Order) {
  require are_possible(runs, was)
  require now.layers == was.layers and now.wishes == was.wishes and now.losses == was.losses
  require now.pieces.size == was.pieces.size
  require every at, piece in now.pieces {
    piece == Piece { ..was.pieces[at], quantity: piece.quantity }
  }

  claim are_possible(runs, now)

  prove now.piece_titles() == was.piece_titles()
  prove if runs.size > 0 { could_be_sent(now) }
}
