import ./edits { Edit }
import ./examples
import ./fixtures { after }

// Each run's pieces and their blanks.
fn blanks(order: Order) -> List<List<(Int, Int)>> {
  order.runs.map(run => run.lots.map(lot => (lot.piece, Int(lot.blanks))))
}

const send = Edit.run(1, :start)

const short_of_plates: List<Edit> = [
  send,
  :run(1, :count(1, :sorting, 56)),
  :run(1, :count(1, :firing(0), 47)),
]

test "run 1 has the route card's blanks, and a make-up run has just the short pieces" {
  expect blanks(after([send])) == [[(1, 57), (2, 30), (3, 30), (4, 29)]]
  expect blanks(after(short_of_plates + [:run(2, :start)]))[1] == [(1, 9)]
}

test "no run starts while nothing is short, out of turn, or while there's a problem" {
  expect after([send, :run(2, :start)]) == after([send])
  expect after(short_of_plates + [:run(each(0, 1, 3), :start)]) == after(short_of_plates)
  for problem in [Edit.customer(" "), :piece(2, :quantity(1_000_000))] {
    expect after([problem, send]).runs.size == 0
    expect after(short_of_plates + [problem, :run(2, :start)]).runs.size == 1
  }
}

test "only the latest run is cancelled, and only while it has no counts" {
  made_up = short_of_plates + [:run(2, :start)]
  expect after([send, :run(1, :cancel)]) == examples.trentham()
  expect after(made_up + [:run(2, :cancel)]) == after(short_of_plates)
  expect after(made_up + [:run(2, :count(1, :sorting, 0)), :run(2, :cancel)]).runs.size == 2
  expect after([send, :piece(1, :quantity(50)), :run(2, :start), :run(1, :cancel)]).runs.size == 2
  expect after([:run(0, :cancel)]) == examples.trentham()
}

test "a count is dropped unless its run has that piece, and the piece has that stage" {
  begun = short_of_plates
    + [:run(2, :start), :run(1, :count(4, :sorting, 28)), :run(1, :count(4, :firing(0), 26))]
  for stray in [
    Edit.run(1, :count(4, :firing(1), 20)),
    :run(1, :count(4, :firing(3), 20)),
    :run(1, :count(5, :sorting, 1)),
    :run(2, :count(4, :sorting, 1)),
    :run(3, :count(1, :sorting, 1)),
    :run(0, :count(1, :sorting, 1)),
  ] {
    expect after(begun + [stray]) == after(begun)
  }

  expect after(begun + [:run(1, :count(4, :firing(2), 20))]).runs[0].lots[3].counts == [28, 26, 20]
}

test "a sent order keeps its layers, ticks, wishes and losses" (asked: List<Edit>) {
  (was, now) =
    (after(short_of_plates), after(short_of_plates + asked.filter(it => it is not :run(_, _))))
  expect (now.layers, now.wishes, now.losses, now.runs)
    == (was.layers, was.wishes, was.losses, was.runs)
  expect now.pieces.map(it => Piece { ..it, quantity: 1 })
    == was.pieces.map(it => Piece { ..it, quantity: 1 })
}

test "a run of a million blanks that's lost whole is made up with a million more" {
  order = after([
    Edit.loss(:sorting, 50),
    :loss(:hard_firing, 0),
    :loss(:enamel_firing, 0),
    :loss(:inspection, 0),
    :piece(1, :quantity(500_000)),
    send,
    :run(1, :count(1, :sorting, 0)),
    :run(2, :start),
  ])
  expect blanks(order)[0][0] == (1, 1_000_000) and blanks(order)[1] == [(1, 1_000_000)]
}
