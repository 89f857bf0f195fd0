// An order as a file, to keep as a backup or to take to another computer.
import json
import ./orders { Order }

pub fn write(order: Order) -> Text { json.encode(order) }

// Returns none for anything that this page couldn't have written.
pub fn read(text: Str) -> Order? {
  order = json.decode_strict<Order>(text) catch _ { return none }
  if hangs_together(order) { order } else { none }
}

// A file may have been edited by hand, and a stray id would attach itself to the next new layer.
fn hangs_together(order: Order) -> Bool {
  layer_ids = order.layers.map(layer => layer.id)
  are_usable(layer_ids)
    and are_usable(order.pieces.map(piece => piece.id))
    and order.layers.all(layer => layer.beneath.all(id => layer_ids.has(id)))
    and order.pieces.all(piece => piece.without.all(id => layer_ids.has(id)))
}

// Ids have to differ, and to leave room for the next one.
fn are_usable(ids: [Int]) -> Bool {
  Set.of(ids).size == ids.size and ids.all(id => u32.of(id) is not none)
}
