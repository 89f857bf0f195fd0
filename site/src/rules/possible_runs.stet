// Which runs and counts an order could have come by. A file or a saved book with others is refused,
// and edits.stet claims that no edit makes them. Lot's own claims cover how its counts fall.
import ./firings { Firing }
import ./jobs
import ./lots { Lot }
import ./names
import ./orders { Order, Piece }
import ./runs { Run }

pub fn has_possible_runs(order: Order) -> Bool {
  first = order.runs.first() else return true
  plan = firings.schedule(order.layers) else return false
  could_be_sent(order)
    and order.pieces.all(piece => first.lot_of(piece.id) is not none)
    and order.runs.all(run => is_possible(run, order, plan))
}

// The customer's name and the quantities may have changed since, so a problem with those is let by.
pub fn could_be_sent(order: Order) -> Bool {
  not order.layers.is_empty()
    and order.wishes.all(wish => order.layers.all(layer => layer.suits(wish)))
    and order.layers.all(layer => layer.motif != :cypher or not layer.lettering.is_blank())
    and order.layers.all(layer => order.pieces.any(piece => piece.carries(layer)))
    and order.pieces.all(piece => not piece.name.is_blank())
    and names.repeated(order.layer_titles()).is_empty()
    and names.repeated(order.piece_titles()).is_empty()
}

// It has some of the order's pieces, once each.
pub fn is_possible(run: Run, order: Order, plan: [Firing]) -> Bool {
  not run.lots.is_empty()
    and (every later in 0..run.lots.size {
      every earlier in 0..later { run.lots[earlier].piece != run.lots[later].piece }
    })
    and run.lots.all(lot => order.pieces.any(piece => fits(lot, piece, order, plan)))
}

// It has the blanks that it was to deliver its quantity from, and no more counts than stages.
pub fn fits(lot: Lot, piece: Piece, order: Order, plan: [Firing]) -> Bool {
  lot.piece == piece.id
    and jobs.batch_for(Piece { ..piece, quantity: lot.quantity }, plan, order.losses) is some(batch)
    and batch.blanks() == lot.blanks
    and lot.counts.size <= batch.stages.size
}
