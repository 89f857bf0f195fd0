// An order as a file, to keep as a backup or to take to another computer.
import json
import ./orders { Order }
import ./possible_runs { has_possible_runs }

pub fn write(order: Order) -> Text { json.encode(order) }

// Returns none if it isn't an order. Decoding tests Order's claim, so that covers a file that's
// been edited to repeat an id, or to have a stray one. A field that's left out gets its default.
pub fn read(text: Str) -> Order? {
  order = json.decode_strict<Order>(text) catch _ { return none }
  if order.has_usable_ids() and has_possible_runs(order) { order } else { none }
}

// A file gives back the order that was saved in it. edits.stet claims that its ids stay usable, and
// its runs possible.
pub proof fn reads_back(order: Order) {
  claim if order.has_usable_ids() and has_possible_runs(order) { read(write(order)) == order }
}
