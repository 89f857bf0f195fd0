// The runs that an order is made in. The first has every piece, and each later one makes up those
// that were short. A run has no plan of its own, since its order's is fixed while it has any run.
import json { Json }
import ./breakage { Quantity }
import ./firings { Dial, Firing }
import ./jobs { Stage }
import ./lots { Lot }
import ./orders { Order, Piece }
import ./problems
import ./readiness { can_be_made, is_complete }
import ./shop_requests {
  are_possible, expected_of, is_cancelled, is_counted, is_lot_of, is_run_of, is_started, makes_up,
}
import ./standings

// A run that was saved with no dial is from before there were steps.
pub type Run { pub readonly lots: List<Lot>, pub readonly dial: Dial = :degrees }
  // allow(slow-guard): a run has a lot for each piece at most, and those are tested the same way.
  claim every later in 0..@lots.size {
    every earlier in 0..later { @lots[earlier].piece != @lots[later].piece }
  }

pub Run is Json

pub fn Run.lot_of(self, piece: Int) -> Lot? { @lots.first_where(lot => lot.piece == piece) }

// The piece, with the quantity that this run was started to deliver.
pub fn Run.share_of(self, piece: Piece) -> Piece? {
  lot = try @lot_of(piece.id)
  Piece { ..piece, quantity: lot.quantity }
}

// A count of none clears the one that's there.
pub type RunEdit = start | cancel | count(piece: Int, stage: Stage, good: Int?)

// Gives the order's runs after this edit. They're numbered from 1. Even a start names its run, so
// that a tab which has fallen behind never starts or cancels another than the one on its button.
pub fn RunEdit.applied(self, number: Int, order: Order) -> List<Run> {
  match self {
    :start => started(order, number)
    :cancel => cancelled(order, number)
    :count(piece, stage, good) => counted(order, number, piece, stage, good)
  }
}

// Before the first run, every piece is short of its whole quantity.
fn started(order: Order, number: Int) -> List<Run> {
  claim is_started(order, result, number)
  claim if are_possible(order.runs, order) { are_possible(result, order) }

  if number != order.runs.size + 1 or not problems.find(order).is_empty() { return order.runs }
  plan = order.plan() else panic("an order with no problems has a plan")
  var lots = List<Lot>()
  for at, piece in order.pieces {
    invariant every lot in lots {
      any done in order.pieces[..at] { is_lot_of(lot, done, plan, order.losses) }
    }

    invariant every later in 0..lots.size {
      every earlier in 0..later { lots[earlier].piece != lots[later].piece }
    }

    invariant every done in order.pieces[..at] {
      makes_up(lots.first_where(lot => lot.piece == done.id), done, order, plan)
    }

    if lot_for(piece, order, plan) is some(lot) { lots.push(lot) }
  }

  run = Run { lots, dial: order.dial() }

  // The steps show that there are lots just when some piece is short, and that they make a run.
  prove can_be_made(order) and is_complete(order)
  prove every piece in order.pieces { makes_up(run.lot_of(piece.id), piece, order, plan) }
  prove lots.is_empty() == every piece in order.pieces {
    expected_of(piece, order.runs, plan, order.losses) >= piece.quantity
  }

  prove lots.is_empty() or is_run_of(run, order.pieces, plan, order.losses)
  if lots.is_empty() { order.runs } else { order.runs + [run] }
}

// Returns none if the piece isn't short.
fn lot_for(piece: Piece, order: Order, plan: [Firing]) -> Lot? {
  claim makes_up(result, piece, order, plan)
  claim if result is some(lot) { is_lot_of(lot, piece, plan, order.losses) }

  short = try Quantity.of(standings.of(piece, order, plan).short())
  batch = jobs.batch_for(Piece { ..piece, quantity: short }, plan, order.losses)
    else panic("the whole quantity has a forecast, so a part of it has")
  Lot(piece.id, short, batch.blanks())
}

pub fn can_cancel(order: Order, number: Int) -> Bool {
  latest = order.runs.last() else return false
  number == order.runs.size and latest.lots.all(lot => lot.counts.is_empty())
}

fn cancelled(order: Order, number: Int) -> List<Run> {
  claim is_cancelled(order, result, number)
  claim if are_possible(order.runs, order) { are_possible(result, order) }

  if can_cancel(order, number) { order.runs[..number - 1] } else { order.runs }
}

fn counted(order: Order, number: Int, piece_id: Int, stage: Stage, good: Int?) -> List<Run> {
  claim is_counted(order, result, number, piece_id, stage, good)
  claim if are_possible(order.runs, order) { are_possible(result, order) }

  var runs = copy order.runs
  if number < 1 or number > runs.size { return runs }
  which = runs[number - 1].lots.find_where(lot => lot.piece == piece_id) else return runs
  at = place_on_route(order, piece_id, stage) else return runs
  runs[number - 1].lots[which].enter(at, good)
  runs
}

// The lot that a count would go to, and its place among that lot's counts.
pub fn find_count(order: Order, number: Int, piece_id: Int, stage: Stage) -> (Lot, Size)? {
  (try order.runs.get(number - 1)?.lot_of(piece_id), try place_on_route(order, piece_id, stage))
}

// Returns none for a firing that the piece stays out of.
fn place_on_route(order: Order, piece_id: Int, stage: Stage) -> Size? {
  piece = try order.pieces.first_where(it => it.id == piece_id)
  jobs.stages_for(piece, try order.plan()).find(stage)
}
