// How each piece stands against its quantity, over all of an order's runs.
import ./firings { Firing }
import ./jobs
import ./orders { Order, Piece }
import ./shop_requests { expected_of, packed_of }

pub data Standing { piece: Piece, expected: Int, packed: Int }

pub fn Standing.short(self) -> Int { max(0, @piece.quantity - @expected) }

pub fn Standing.spare(self) -> Int { max(0, @expected - @piece.quantity) }

pub fn of(piece: Piece, order: Order, plan: [Firing]) -> Standing {
  claim result.piece == piece
    and result.expected == expected_of(piece, order.runs, plan, order.losses)
  claim result.packed == packed_of(piece, order.runs, plan)

  losses = jobs.stages_for(piece, plan).map(stage => stage.loss(plan, order.losses))
  lots = order.runs.filter_map(run => run.lot_of(piece.id))
  Standing {
    piece,
    expected: lots.sum(lot => lot.expected(losses)),
    packed: lots.sum(lot => lot.counts.get(losses.size - 1) else 0),
  }
}
