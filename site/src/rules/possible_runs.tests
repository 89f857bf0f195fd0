import json
import ./books { Book }
import ./edits { Edit }
import ./examples
import ./order_files

// Run 1 has two counts of dinner plates, and run 2 makes them up.
fn book_in_work() -> Book {
  var book = Book.of_examples()
  for asked in [
    Edit.run(1, :start), :run(1, :count(1, :sorting, 56)), :run(1, :count(1, :firing(0), 47)),
    :run(2, :start),
  ] {
    _ = book.change(book.nearest(1001), asked)
  }

  book
}

test "runs and counts read back, even once the customer or a quantity is a problem" {
  var book = book_in_work()
  _ = book.change(
    book.nearest(1001),
    each(Edit.notes(""), :customer(""), :piece(1, :quantity(1_000_000))),
  )
  order = book.nearest(1001)
  expect order.runs.size == 2 and order_files.read(order_files.write(order)) == order
  expect json.try_decode<Book>(json.encode(book)) == book
}

const make_up = `{"piece":1,"quantity":4,"blanks":9,"counts":[]}`
const saucers = `{"piece":4,"quantity":24,"blanks":29,"counts":[]}`

test "a file or a book with impossible runs or counts is refused" {
  (sound, broken): (Text, Text) = each(
    ("[56,47]", "[58,47]"),
    ("[56,47]", "[46,47]"),
    ("[56,47]", "[56,-1]"),
    ("[56,47]", "[56,46.5]"),
    ("[56,47]", "[56,0,0]"),
    ("[56,47]", "[56,47,47,47,47,47]"),
    (saucers, saucers.replace("[]", "[9,9,9,9,9]")),
    (",{saucers}", ""),
    (make_up, ""),
    (make_up, "{make_up},{make_up}"),
    (make_up, make_up.replace(`"piece":1`, `"piece":5`)),
    (make_up + `],"dial":"tens"`, make_up + `],"dial":"degrees"`),
    (`"blanks":9`, `"blanks":8`),
    (`"blanks":9`, `"blanks":10`),
    (`"sorting":2.0`, `"sorting":20.0`),
    (`"low":1020,"high":1060`, `"low":1060,"high":1020`),
    (`"wishes":[]`, `"wishes":["microwave"]`),
    (`"name":"Soup plate"`, `"name":"Teacup"`),
    (`"name":"Soup plate"`, `"name":""`),
    (`"name":"Rosebuds"`, `"name":"Gold lines"`),
    (`"motif":"blossoms"`, `"motif":"cypher"`),
    (`"without":[]`, `"without":[5]`),
  )
  (file, book) = (order_files.write(book_in_work().nearest(1001)), json.encode(book_in_work()))
  expect file.contains(sound) and order_files.read(file.replace(sound, broken)) is none
  expect json.try_decode<Book>(book.replace(sound, broken)) is none
}

test "a file or a book from before there were runs opens with none" {
  file = order_files.write(examples.trentham()).replace(`,"runs":[]`, "")
  book = json.encode(Book.of_examples()).replace(`,"runs":[]`, "")
  expect not file.contains(`"runs"`) and order_files.read(file) == examples.trentham()
  expect not book.contains(`"runs"`) and json.try_decode<Book>(book) == Book.of_examples()
}
