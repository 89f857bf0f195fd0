// The page's state: the order book, the order that's open, and its undo history.
import storage
import extra/undo
import ./rules/books { Book }
import ./rules/edits { Edit }
import ./rules/orders { Order }
import ./rules/review { Review }

live store = storage.slot("order book", Book.of_examples(), on.outside_change: forget_history())

// Each tab can have a different order open.
live opened = storage.slot("open order", 0, area: :tab)

var history = undo.History<Order>.new(max_steps: 200)

// The field that made the last change, if that was a keystroke.
var typing_in: Text? = none

pub live order = @store.value.nearest(@opened.value)
pub live review = Review.of(@order)
pub live orders = @store.value.orders
pub live works = @store.value.works
pub live is_book_unreadable = @store.is_unreadable
pub live has_save_failed = @store.has_failed
pub live can_undo = @history.can_undo()
pub live can_redo = @history.can_redo()

// Changes the open order as one step. Keystrokes in the same field join into one step.
pub fn change(asked: Edit) {
  shown = copy @order
  before = @store.change(book => book.change(shown, asked)) else return
  field = asked.typed_field()
  if field is none or field != @typing_in { @history.record(before) }
  @typing_in = field
}

pub fn undo() {
  var restored = copy @order
  @typing_in = none
  if @history.undo(edit restored) { restore(restored) }
}

pub fn redo() {
  var restored = copy @order
  @typing_in = none
  if @history.redo(edit restored) { restore(restored) }
}

pub fn find(number: Int) -> Order { @store.value.nearest(number) }

pub fn open(number: Int) {
  if number != @order.number { forget_history() }
  @opened.set(number)
}

// Returns the number that the order is entered under.
pub fn add(new_order: Order) -> Int { @store.change(book => book.add(new_order)) }

// A works' losses change little from job to job, so a new order starts with those of the open one.
pub fn start_order() { open(add(Order(0, losses: @order.losses))) }

pub fn delete(number: Int) {
  if number == @order.number { forget_history() }
  @store.change(book => book.remove(number))
}

// The text of each saved book that couldn't be read. The slot copies one aside as it saves over it.
pub fn unread_books() -> List<Text> {
  var keys = Storage.keys(:local).filter(key => key.starts_with("order book.unread"))
  if @is_book_unreadable { keys.push("order book") }
  keys.filter_map(key => Storage.get(:local, key))
}

pub fn rename_works(name: Str) { @store.change(book => book.works = name) }

fn restore(version: Order) {
  shown = copy @order
  if not @store.change(book => book.restore(shown, version)) { forget_history() }
}

fn forget_history() {
  @history.clear()
  @typing_in = none
}
