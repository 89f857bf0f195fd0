// How each piece stands against its quantity, over all of an order's runs.
import ./firings { Firing }
import ./jobs
import ./orders { Order, Piece }
import ./shop_requests { expected_of, packed_of }

pub data Standing { piece: Piece, expected: Int, packed: Int }

pub fn Standing.short(self) -> Int { max(0, @piece.quantity - @expected) }

pub fn Standing.spare(self) -> Int { max(0, @expected - @piece.quantity) }

pub fn of(piece: Piece, order: Order, plan: [Firing]) -> Standing {
  claim result.piece == piece
    and result.expected == expected_of(piece, order.runs, plan, order.losses)
  claim result.expected >= 0
  claim result.packed == packed_of(piece, order.runs, plan)

  losses = jobs.losses_for(piece, plan, order.losses)
  var expected = 0, packed = 0
  for at, run in order.runs {
    invariant expected == expected_of(piece, order.runs[..at], plan, order.losses)
    invariant packed == packed_of(piece, order.runs[..at], plan)

    lot = run.lot_of(piece.id) else continue
    expected += lot.expected(losses)
    packed += lot.counts.get(losses.size - 1) else 0
  }

  Standing { piece, expected, packed }
}
