// The order book, which is all that the page saves.
import json { Json }
import ./edits { Edit }
import ./examples
import ./orders { Order }
import ./possible_runs { has_possible_runs }
import ./requests { is_answer }

pub type Book {
  pub readonly orders: List<Order>,
  pub readonly last_number: Int,
  // The name at the head of each paper.
  pub works: Text = "Trentside China Works, Staffordshire",
}
  // No two orders have one number, and the next number is free.
  // allow(slow-guard): a browser's storage holds only a few thousand orders.
  claim every later in 0..@orders.size {
    every earlier in 0..later { @orders[earlier].number != @orders[later].number }
  }
  claim every order in @orders { order.number <= @last_number }
  claim every order in @orders { has_possible_runs(order) }
  // A number isn't used again, even after its order is deleted.
  claim every method { @last_number >= old @last_number }
  // `put` is private, so this covers it through the methods that call it.
  claim every method except [put] {
    every order in @orders {
      order.number > old @last_number or any was in old @orders { was.number == order.number }
    }
  }
  // Only `remove` takes an order away, and app.stet claims that the clerk is asked before that.
  claim every method except [remove] {
    every was in old @orders {
      any order in @orders { order.number == was.number }
    }
  }

pub Book is Json

pub fn Book.of_examples() -> Book {
  var book = Book { orders: [], last_number: 0 }
  for order in examples.all() { book.put(order) }
  book
}

// Falls back on the first order if that one has gone, and on a blank one if they all have.
pub fn Book.nearest(self, number: Int) -> Order {
  claim every order in @orders { order.number != number or result == order }

  @find(number) else @orders.first() else Order(@last_number + 1)
}

fn Book.find(self, number: Int) -> Order? { @orders.first_where(order => order.number == number) }

// The blank order isn't in the book until its first change.
fn Book.latest(self, shown: Order) -> Order {
  claim every order in @orders { order.number != shown.number or result == order }
  claim @orders.has(result) or result == shown

  @find(shown.number) else shown
}

// Every order but this one is as it was.
spec fn keeps_others(was: [Order], now: [Order], number: Int) -> Bool {
  (every order in was { order.number == number or now.has(order) })
    and (every order in now { order.number == number or was.has(order) })
}

// Makes the edit to the order as it's saved, which another tab may have changed or deleted since it
// was `shown`. Returns the order as it was before, or none if the edit made no difference.
pub fn Book.change(edit self, shown: Order, asked: Edit) -> Order? {
  require @find(shown.number) is not none or has_possible_runs(shown)
  spec was = old @latest(shown)
  spec is_deleted =
    shown.number <= old @last_number and not (old @orders).any(it => it.number == shown.number)
  claim if is_deleted { identical(self, old self) } else { is_answer(asked, was, @latest(shown)) }
  claim keeps_others(old @orders, @orders, shown.number)
  claim result == if @latest(shown) == was { none } else { some(was) }

  if shown.number <= @last_number and @find(shown.number) is none { return none }
  before = @latest(shown)
  var changed = copy before
  asked.apply(edit changed)
  if changed == before { return none }
  @put(changed)
  before
}

// Puts back another version of the order that's `shown`, for Undo or Redo. Returns false if another
// tab has changed or deleted the order, since that work would be lost.
pub fn Book.restore(edit self, shown: Order, version: Order) -> Bool {
  require has_possible_runs(version)
  claim result == ((old @orders).has(shown) and version.number == shown.number)
  claim if result {
    @orders.has(version) and keeps_others(old @orders, @orders, shown.number)
  }

  claim if not result { identical(self, old self) }

  if @find(shown.number) != shown or version.number != shown.number { return false }
  @put(version)
  true
}

// Enters a copy of the order under a number that has never been used, and returns that number.
pub fn Book.add(edit self, order: Order) -> Int {
  require has_possible_runs(order)
  claim result > old @last_number and result == @last_number
  claim @orders == old @orders + [order.copy_as(result)]

  @put(order.copy_as(@last_number + 1))
  @last_number
}

pub fn Book.remove(edit self, number: Int) {
  claim keeps_others(old @orders, @orders, number) and @find(number) is none

  @orders.retain(order => order.number != number)
}

// Replaces the order that has the same number, or else adds this one.
fn Book.put(edit self, take order: Order) {
  require has_possible_runs(order)

  @last_number = max(@last_number, order.number)
  match @orders.find_where(other => other.number == order.number) {
    some(at) => @orders[at] = order
    none => @orders.push(order)
  }
}
