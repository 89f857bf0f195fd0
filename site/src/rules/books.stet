// The order book, which is all that the page saves.
import json { Json }
import ./examples
import ./orders { Order }

pub data Book {
  orders: List<Order>,
  last_number: Int,
  // The name at the head of each paper.
  works: Text = "Trentside China Works, Staffordshire",
}

pub Book is Json

pub fn Book.of_examples() -> Book {
  var book = Book { orders: [], last_number: 0 }
  for order in examples.all() { book.put(order) }
  book
}

// Falls back on the first order if that one has gone, and on a blank one if they all have.
pub fn Book.nearest(self, number: Int) -> Order {
  @orders.first_where(order => order.number == number)
    else @orders.first()
    else Order(@last_number + 1)
}

// Replaces the order that has the same number, or else adds this one.
pub fn Book.put(edit self, take order: Order) {
  @last_number = max(@last_number, order.number)
  match @orders.find_where(other => other.number == order.number) {
    some(at) => @orders[at] = order
    none => @orders.push(order)
  }
}

// Enters a copy of the order under a number that has never been used, and returns that number.
pub fn Book.add(edit self, take order: Order) -> Int {
  order.number = @last_number + 1
  order.is_example = false
  @put(order)
  @last_number
}

pub fn Book.remove(edit self, number: Int) { @orders.retain(order => order.number != number) }
