// What each edit asks for, and so all that it may change. These definitions never run, and call
// none of the code that they judge. edits.stet proves that every edit meets them.
import ./edits { Edit }
import ./layers { Layer, LayerEdit, Wish }
import ./orders { Losses, Order, Piece }
import ./pairs { Pair }
import ./shop_requests { is_cancelled, is_counted, is_started }

// While an order has a run, only its customer, pattern name, date, notes, quantities and runs can
// change.
pub spec fn is_answer(asked: Edit, was: Order, now: Order) -> Bool {
  is_open = match asked {
    :customer(_) | :pattern(_) | :due(_) | :notes(_) | :piece(_, :quantity(_)) | :run(_, _) => true
    else => was.runs.size == 0
  }

  if is_open { is_outcome(asked, was, now) } else { now == was }
}

pub spec fn is_outcome(asked: Edit, was: Order, now: Order) -> Bool {
  now.number == was.number
    and keeps_members(asked, was, now)
    and adds_as_asked(asked, was, now)
    and keeps_layers(asked, was, now)
    and keeps_coverings(asked, was, now)
    and keeps_pairs(asked, was, now)
    and keeps_pieces(asked, was, now)
    and keeps_wishes(asked, was, now)
    and keeps_losses(asked, was.losses, now.losses)
    and keeps_details(asked, was, now)
    and keeps_runs(asked, was, now)
}

// A layer or a piece goes only if it's the one that's removed, and comes only if one is added.
spec fn keeps_members(asked: Edit, was: Order, now: Order) -> Bool {
  (every old_layer in was.layers {
    (any layer in now.layers { layer.id == old_layer.id }) == (removed_layer(asked) != old_layer.id)
  })
    and (every old_piece in was.pieces {
      (any piece in now.pieces { piece.id == old_piece.id })
        == (asked != :remove_piece(old_piece.id))
    })
    and (asked is :add_layer(_) or every layer in now.layers {
      any old_layer in was.layers { layer.id == old_layer.id }
    })
    and (asked is :add_piece(_, _) or every piece in now.pieces {
      any old_piece in was.pieces { piece.id == old_piece.id }
    })
}

// A new layer has its material's usual figures and covers nothing, and a new piece has every layer.
spec fn adds_as_asked(asked: Edit, was: Order, now: Order) -> Bool {
  match asked {
    :add_layer(material) => now.layers.last() is some(added)
      and now.layers == was.layers + [added]
      and (added.material, added.low, added.high) == (material, material.low, material.high)
      and added.is_dishwasher_safe == material.is_dishwasher_safe
      and added.beneath.is_empty()
      and not added.takes_cover_unfired
    :add_piece(name, quantity) => now.pieces.last() is some(added)
      and now.pieces == was.pieces + [Piece { id: added.id, name, quantity, without: [] }]
    else => true
  }
}

spec fn removed_layer(asked: Edit) -> Int? {
  match asked {
    :remove_layer(id) => id
    :remedy(:remove(layer)) => layer.id
    else => none
  }
}

// A layer is left as it was, apart from what it covers, unless the edit names it.
spec fn keeps_layers(asked: Edit, was: Order, now: Order) -> Bool {
  every old_layer in was.layers {
    every layer in now.layers {
      if layer.id == old_layer.id {
        match asked_of(old_layer, asked) {
          some(change) =>
            keeps_figures(change, old_layer, layer) and keeps_looks(change, old_layer, layer)
          none => layer == Layer { ..old_layer, beneath: layer.beneath }
        }
      }
    }
  }
}

spec fn asked_of(layer: Layer, asked: Edit) -> LayerEdit? {
  match asked {
    :layer(id, change) if id == layer.id => change
    :remedy(:swap_ends(named)) if named.id == layer.id => :swap_ends
    :remedy(:substitute(named, material)) if named.any(it => it.id == layer.id) =>
      :material(material)
    else => none
  }
}

// What the clerk copied from the supplier's sheet stands until it's retyped, or the layer is given
// another material.
spec fn keeps_figures(change: LayerEdit, was: Layer, now: Layer) -> Bool {
  material = if change is :material(chosen) { chosen } else { was.material }
  (low, high, is_dishwasher_safe) = match change {
    :material(_) if material != was.material =>
      (material.low, material.high, material.is_dishwasher_safe)
    :low(heat) => (heat, was.high, was.is_dishwasher_safe)
    :high(heat) => (was.low, heat, was.is_dishwasher_safe)
    :swap_ends => (was.high, was.low, was.is_dishwasher_safe)
    :is_dishwasher_safe(is_safe) => (was.low, was.high, is_safe)
    else => (was.low, was.high, was.is_dishwasher_safe)
  }

  takes_cover = match change {
    :takes_cover_unfired(does) => does
    else => was.takes_cover_unfired and material == was.material
  }

  now.material == material
    and now.low == low
    and now.high == high
    and now.is_dishwasher_safe == is_dishwasher_safe
    and now.takes_cover_unfired == takes_cover
}

// A layer looks as it did until its looks are changed, though another material may bring its
// colour.
spec fn keeps_looks(change: LayerEdit, was: Layer, now: Layer) -> Bool {
  now.name == (if change is :name(name) { name } else { was.name })
    and now.motif == (if change is :motif(motif) { motif } else { was.motif })
    and now.lettering == (if change is :lettering(letters) { letters } else { was.lettering })
    and match change {
      :colour(colour) => now.colour == colour
      :material(chosen) if chosen != was.material =>
        now.colour == was.colour or now.colour == chosen.usual_colour
      else => now.colour == was.colour
    }
}

// One layer comes to cover another, or stops, only if the edit names them both or removes a layer.
spec fn keeps_coverings(asked: Edit, was: Order, now: Order) -> Bool {
  every old_layer in was.layers {
    every layer in now.layers {
      if layer.id == old_layer.id {
        every lower in now.layers {
          layer.beneath.has(lower.id) == should_cover(asked, was, old_layer, lower.id)
        }
      }
    }
  }
}

spec fn should_cover(asked: Edit, was: Order, upper: Layer, lower: Int) -> Bool {
  pair = (upper.id, lower)
  match asked {
    :covering(top, bottom, does_cover) if (top, bottom) == pair => does_cover
    :remedy(:turn_over(top, bottom)) if (bottom.id, top.id) == pair => true
    :remedy(:turn_over(top, bottom)) if (top.id, bottom.id) == pair => false
    :remedy(:keep_clear(top, bottom)) if are_the_two(top.id, bottom.id, upper.id, lower) => false

    // Whatever covered a removed layer comes to cover what that covered, unless they're kept clear.
    else => upper.beneath.has(lower) or any between in was.layers {
      removed_layer(asked) == between.id
        and upper.beneath.has(between.id)
        and between.beneath.has(lower)
        and lower != upper.id
        and not are_kept_clear(was, upper.id, lower)
    }
  }
}

pub spec fn are_kept_clear(order: Order, one: Int, other: Int) -> Bool {
  order.kept_clear.has(Pair { first: one, second: other })
    or order.kept_clear.has(Pair { first: other, second: one })
}

spec fn are_the_two(a: Int, b: Int, one: Int, other: Int) -> Bool {
  (a == one and b == other) or (a == other and b == one)
}

// Only the remedy makes a pair. It lasts as long as both of its layers do, unless it's dropped or
// one of them is said to cover the other.
spec fn keeps_pairs(asked: Edit, was: Order, now: Order) -> Bool {
  every one in now.layers {
    every other in now.layers {
      if one.id < other.id {
        pair = Pair { first: one.id, second: other.id }
        now.kept_clear.has(pair) == match asked {
          :remedy(:keep_clear(a, b)) if are_the_two(a.id, b.id, one.id, other.id) => true
          :remedy(:turn_over(a, b)) if are_the_two(a.id, b.id, one.id, other.id) => false
          :covering(a, b, true) if are_the_two(a, b, one.id, other.id) => false
          :drop_pair(dropped) if dropped == pair => false
          else => was.kept_clear.has(pair)
        }
      }
    }
  }
}

// A piece keeps its name and quantity until they're retyped, and each layer until that's unticked.
// One that was unticked stays so until it's ticked.
spec fn keeps_pieces(asked: Edit, was: Order, now: Order) -> Bool {
  every old_piece in was.pieces {
    every piece in now.pieces {
      if piece.id == old_piece.id {
        keeps_entries(asked, old_piece, piece) and every layer in now.layers {
          piece.without.has(layer.id) == match asked {
            :carrying(piece_id, layer_id, is_carried)
              if piece_id == piece.id and layer_id == layer.id => not is_carried
            else => old_piece.without.has(layer.id)
          }
        }
      }
    }
  }
}

spec fn keeps_entries(asked: Edit, was: Piece, now: Piece) -> Bool {
  match asked {
    :piece(id, :name(name)) if id == was.id => now.name == name and now.quantity == was.quantity
    :piece(id, :quantity(wanted)) if id == was.id => now.name == was.name and now.quantity == wanted
    else => now.name == was.name and now.quantity == was.quantity
  }
}

// A wish stands until it's unticked or given up.
spec fn keeps_wishes(asked: Edit, was: Order, now: Order) -> Bool {
  every wish: Wish {
    now.wishes.has(wish) == match asked {
      :wish(named, is_wished) if named == wish => is_wished
      :remedy(:waive(named)) if named == wish => false
      else => was.wishes.has(wish)
    }
  }
}

spec fn keeps_losses(asked: Edit, was: Losses, now: Losses) -> Bool {
  now == match asked {
    :loss(:sorting, sorting) => Losses { ..was, sorting }
    :loss(:hard_firing, hard_firing) => Losses { ..was, hard_firing }
    :loss(:enamel_firing, enamel_firing) => Losses { ..was, enamel_firing }
    :loss(:inspection, inspection) => Losses { ..was, inspection }
    else => was
  }
}

// The customer's details and the notes stand until they're retyped.
spec fn keeps_details(asked: Edit, was: Order, now: Order) -> Bool {
  now.customer == (if asked is :customer(name) { name } else { was.customer })
    and now.pattern == (if asked is :pattern(name) { name } else { was.pattern })
    and now.due == (if asked is :due(date) { date } else { was.due })
    and now.notes == (if asked is :notes(notes) { notes } else { was.notes })
}

spec fn keeps_runs(asked: Edit, was: Order, now: Order) -> Bool {
  match asked {
    :run(number, :start) => is_started(was, now.runs, number)
    :run(number, :cancel) => is_cancelled(was, now.runs, number)
    :run(number, :count(piece, stage, good)) =>
      is_counted(was, now.runs, number, piece, stage, good)
    else => now.runs == was.runs
  }
}
