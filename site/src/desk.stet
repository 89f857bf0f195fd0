// The page's state: the order book, the order that's open, its undo history and its next piece.
import storage
import time
import extra/undo
import ./rules/books { Book }
import ./rules/edits { Edit }
import ./rules/orders { Order }
import ./rules/review { Review }

live store = storage.slot("order book", Book.of_examples(), on.outside_change: forget_history())

// Each tab can have a different order open.
live opened = storage.slot("open order", 0, area: :tab)

var history = undo.History<Order>.new(max_steps: 200)

// Most changes are each a step of Undo. But keystrokes in one field join into a step, and so do the
// dates that the calendar passes through.
type OpenStep = keystrokes(field: Text) | dates

// The last step, while more changes can join it.
var open_step: OpenStep? = none

// What has been typed for a piece that hasn't been added yet.
pub data NewPiece { name: Text = "", quantity: Text = "12" }

// A number alone won't do, since an emptied book's blank order gives its own up to the next order
// that's entered.
data OrderIdentity { number: Int, is_in_book: Bool }

var typed_piece: (OrderIdentity, NewPiece)? = none

pub live order = @store.value.nearest(@opened.value)
pub live review = Review.of(@order)
pub live is_sent = @order.is_sent()
pub live orders = @store.value.orders
pub live works = @store.value.works
pub live is_book_unreadable = @store.is_unreadable
pub live has_save_failed = @store.has_failed
pub live can_undo = @history.can_undo()
pub live can_redo = @history.can_redo()

live identity = OrderIdentity {
  number: @order.number,
  is_in_book: @orders.any(it => it.number == @order.number),
}

// The open order can change without `open`, as when another tab deletes it.
pub live new_piece = match @typed_piece {
  some((owner, piece)) if owner == @identity => piece
  else => NewPiece {}
}

pub fn type_piece(piece: NewPiece) { @typed_piece = (@identity, piece) }

pub fn change(asked: Edit) {
  _ = make(asked, asked.typed_field().map(field => OpenStep.keystrokes(field)))
}

// An edit can break a rule, or come after another tab has changed, sent or deleted its order.
pub type Outcome = saved | refused | order_gone

// For a field that has to tell the clerk what came of its entry.
pub fn try_change(asked: Edit) -> Outcome { attempt(asked, none) }

// The dates that are tried are one step, until `finish_date`.
pub fn try_date(date: time.Date?) -> Outcome { attempt(:due(date), :dates) }

pub fn finish_date() { @open_step = none }

fn attempt(asked: Edit, step: OpenStep?) -> Outcome {
  number = @order.number
  is_changed = make(asked, step)
  if @order.number != number { return :order_gone }
  if is_changed or asked.is_already_in(@order) { :saved } else { :refused }
}

// Returns whether the edit made a difference.
fn make(asked: Edit, step: OpenStep?) -> Bool {
  shown = copy @order
  piece = copy @new_piece
  before = @store.change(book => book.change(shown, asked)) else return false

  // The blank order is still the same one, once its first change has entered it in the book.
  type_piece(piece)
  if step is none or step != @open_step { @history.record(before) }
  @open_step = step
  true
}

pub fn undo() {
  var restored = copy @order
  @open_step = none
  if @history.undo(edit restored) { restore(restored) }
}

pub fn redo() {
  var restored = copy @order
  @open_step = none
  if @history.redo(edit restored) { restore(restored) }
}

pub fn find(number: Int) -> Order { @store.value.nearest(number) }

pub fn open(number: Int) {
  if number != @order.number {
    forget_history()
    @typed_piece = none
  }

  @opened.set(number)
}

// Returns the number that the order is entered under.
pub fn add(new_order: Order) -> Int { @store.change(book => book.add(new_order)) }

// A works' losses change little from job to job, so a new order starts with those of the open one.
pub fn start_order() { open(add(Order(0, losses: @order.losses))) }

pub fn delete(number: Int) {
  if number == @order.number { forget_history() }
  @store.change(book => book.remove(number))
}

// The text of each saved book that couldn't be read. The slot copies one aside as it saves over it.
pub fn unread_books() -> List<Text> {
  var keys = Storage.keys(:local).filter(key => key.starts_with("order book.unread"))
  if @is_book_unreadable { keys.push("order book") }
  keys.filter_map(key => Storage.get(:local, key))
}

pub fn rename_works(name: Str) { @store.change(book => book.works = name) }

fn restore(version: Order) {
  shown = copy @order
  if not @store.change(book => book.restore(shown, version)) { forget_history() }
}

fn forget_history() {
  @history.clear()
  @open_step = none
}
