// Everything that the clerk can ask to change in an order. The page changes an order in no other
// way, so a claim about `apply` covers every control, including those that are added later.
import time
import ./breakage { Loss, Quantity }
import ./layers { LayerEdit, Wish }
import ./materials { Material }
import ./orders { LossKind, Order, Piece, PieceEdit }
import ./pairs { Pair }
import ./possible_runs
import ./remedies { Remedy }
import ./requests { is_answer }
import ./runs { RunEdit }
import ./shop_requests { are_possible }

pub type Edit =
  | customer(Text)
  | pattern(Text)
  | due(time.Date?)
  | notes(Text)
  | wish(Wish, Bool)
  | loss(LossKind, Loss)
  | add_layer(Material)
  | layer(id: Int, change: LayerEdit)
  | covering(upper: Int, lower: Int, does_cover: Bool)
  | drop_pair(Pair)
  | remove_layer(Int)
  | add_piece(Text, Quantity)
  | piece(id: Int, change: PieceEdit)
  | carrying(piece: Int, layer: Int, is_carried: Bool)
  | remove_piece(Int)
  | remedy(Remedy)
  | run(number: Int, change: RunEdit)

pub fn Edit.apply(self, edit order: Order) {
  claim is_answer(self, old order, order)
  claim if old order.has_usable_ids() { order.has_usable_ids() }
  claim if are_possible(old order.runs, old order) { are_possible(order.runs, order) }

  // Work on the rest of the order never brings back a limit that the clerk has corrected.
  claim if self is not (:layer(_, _) | :remedy(:substitute(_, _) | :swap_ends(_))) {
    every was in old order.layers {
      every now in order.layers { now.id != was.id or now.high == was.high }
    }
  }

  // Nor does it put a layer back on a piece that was to go without it.
  claim if self is not :carrying(_, _, true) {
    every was in old order.pieces {
      every now in order.pieces {
        every layer in order.layers {
          now.id != was.id or was.carries(layer) or not now.carries(layer)
        }
      }
    }
  }

  // A layer may be covered unfired only if the clerk allowed that for the material that it has now.
  claim every now in order.layers {
    if now.takes_cover_unfired and self != :layer(now.id, :takes_cover_unfired(true)) {
      any was in old order.layers {
        was.id == now.id and was.material == now.material and was.takes_cover_unfired
      }
    }
  }

  // While a run lasts, so does all that its firings and its card are worked out from.
  claim if old order.runs.size > 0 {
    (order.layers, order.kept_clear, order.losses)
        == old (order.layers, order.kept_clear, order.losses)
      and order.pieces.size == old order.pieces.size
      and every at, was in old order.pieces {
        order.pieces[at] == Piece { ..was, quantity: order.pieces[at].quantity }
      }
  }

  // An order goes to the shop with the settings that the form showed, and keeps them there.
  claim if order.runs.size > 0 { order.plan() == old order.plan() }

  // A run keeps its pieces and their blanks, unless it's cancelled whole.
  claim every at, was in old order.runs {
    if at >= order.runs.size {
      self == :run(at + 1, :cancel)
    } else {
      order.runs[at].lots.size == was.lots.size and every which, lot in order.runs[at].lots {
        (lot.piece, lot.quantity, lot.blanks)
          == (was.lots[which].piece, was.lots[which].quantity, was.lots[which].blanks)
      }
    }
  }

  if order.is_sent() and not @is_allowed_once_sent() { return }
  match self {
    :customer(name) => order.customer = name
    :pattern(name) => order.pattern = name
    :due(date) => order.due = date
    :notes(notes) => order.notes = notes
    :wish(wish, is_wished) => order.set_wish(wish, is_wished)
    :loss(kind, loss) => order.losses.set(kind, loss)
    :add_layer(material) => _ = order.add_layer(material)
    :layer(id, change) => order.change_layer(id, change)
    :covering(upper, lower, does_cover) => order.set_covering(upper, lower, does_cover)
    :drop_pair(pair) => order.drop_pair(pair)
    :remove_layer(id) => order.remove_layer(id)
    :add_piece(name, quantity) => order.add_piece(name, quantity)
    :piece(id, change) => order.change_piece(id, change)
    :carrying(piece, layer, is_carried) => order.set_carried(piece, layer, is_carried)
    :remove_piece(id) => order.remove_piece(id)
    :remedy(remedy) => remedy.apply(edit order)
    :run(number, change) => order.runs = change.applied(number, order)
  }

  proof if are_possible(old order.runs, old order) and order.is_sent() {
    possible_runs.stay_possible(order.runs, old order, order)
  }
}

// The rest of an order is fixed while it has a run, so that a make-up run matches the first.
fn Edit.is_allowed_once_sent(self) -> Bool {
  self is :customer(_) | :pattern(_) | :due(_) | :notes(_) | :piece(_, :quantity(_)) | :run(_, _)
}

// Tells an entry that had nothing to change from one that was refused. It knows only the edits that
// a field reports on, and of those a new piece is never there already.
pub fn Edit.is_already_in(self, order: Order) -> Bool {
  match self {
    :due(date) => order.due == date
    :covering(upper, lower, does_cover) =>
      order.layers.any(layer => layer.id == upper and layer.beneath.has(lower) == does_cover)
    :run(number, :count(piece, stage, good)) =>
      runs.find_count(order, number, piece, stage) is some((lot, at)) and lot.counts.get(at) == good
    else => false
  }
}

// Names the field, if this edit is made a keystroke at a time.
pub fn Edit.typed_field(self) -> Text? {
  match self {
    :customer(_) => "customer"
    :pattern(_) => "pattern"
    :notes(_) => "notes"
    :layer(id, :name(_)) => "name {id}"
    :layer(id, :lettering(_)) => "letters {id}"
    :piece(id, :name(_)) => "piece {id}"
    else => none
  }
}
