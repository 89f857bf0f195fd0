// An order as a file, to keep as a backup or to take to another computer.
import json
import ./orders { Order }

pub fn write(order: Order) -> Text { json.encode(order) }

// Returns none for anything that this page couldn't have written. Decoding tests Order's claims, so
// that covers a file that's been edited to repeat an id, or to have a stray one.
pub fn read(text: Str) -> Order? {
  order = json.decode_strict<Order>(text) catch _ { return none }
  ids = order.layers.map(layer => layer.id) + order.pieces.map(piece => piece.id)

  // Ids have to leave room for the next one.
  if ids.all(id => u32.of(id) is not none) { order } else { none }
}
