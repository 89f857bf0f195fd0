// When an order is owed its papers. These definitions never run. jobs.stet and review.stet prove
// that an order is held back only if it falls short of them.
import ./firings
import ./names
import ./orders { Order }
import ./routes { has_forecast }

pub spec fn can_be_made(order: Order) -> Bool {
  can_be_forecast(order) and meets_wishes(order) and has_clear_names(order)
}

// The layers can be fired, and no piece would take over a million blanks.
pub spec fn can_be_forecast(order: Order) -> Bool {
  order.plan() is some(plan)
    and every piece in order.pieces { has_forecast(piece, plan, order.losses) }
}

pub spec fn meets_wishes(order: Order) -> Bool {
  every layer in order.layers {
    (layer.is_dishwasher_safe or not order.wishes.has(:dishwasher))
      and not (layer.material.has_metal and order.wishes.has(:microwave))
  }
}

pub spec fn has_clear_names(order: Order) -> Bool {
  names.all_differ(order.layer_titles()) and names.all_differ(order.piece_titles())
}

// Nothing is missing from the papers, and every layer is on some piece.
pub spec fn is_complete(order: Order) -> Bool {
  not order.customer.is_blank()
    and order.layers.size > 0
    and order.pieces.size > 0
    and (every piece in order.pieces { not piece.name.is_blank() })
    and (every layer in order.layers { layer.motif != :cypher or not layer.lettering.is_blank() })
    and every layer in order.layers {
      any piece in order.pieces { not piece.without.has(layer.id) }
    }
}
