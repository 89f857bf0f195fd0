// Works backward from an order, through each expected loss, to the number of blanks to draw.
// These figures are a forecast. A count is always one that the shop has made, as in lots.stet.

pub type Percent = Decimal(1)

pub type Loss = Percent
  where 0 <= it < 100, "Enter a percentage from 0 to 99.9, with at most one decimal place."

// Losses that would take more blanks than this for one shape are reported as a mistake.
pub const most_blanks = 1_000_000

pub type Quantity = Int where 1 <= it <= most_blanks, "Enter a whole number, from 1 to a million."

// Any number of pieces, whether it's forecast or the shop has counted it.
pub type Amount = Int where 0 <= it <= most_blanks

// Part of a plate can't break, so what's left after a loss is rounded down.
pub spec fn survivors(pieces: Int, loss: Loss) -> Int { pieces * (1000 - loss.units) / 1000 }

pub spec fn left_after(pieces: Int, losses: [Loss]) -> Int {
  first = losses.first() else return pieces
  left_after(survivors(pieces, first), losses[1..])
}

// Works forward, with each loss rounded up.
pub fn remaining(pieces: Amount, losses: [Loss]) -> Amount {
  claim result == left_after(pieces, losses)

  var left = pieces
  for at, loss in losses {
    invariant left_after(left, losses[at..]) == left_after(pieces, losses)

    left = left * (1000 - loss.units) / 1000
  }

  left
}

// The fewest pieces that still leave `wanted` after this loss.
fn needed_before(loss: Loss, wanted: Quantity) -> Int {
  claim every pieces: Int { (survivors(pieces, loss) >= wanted) == (pieces >= result) }
  claim survivors(result, loss) == wanted and result >= wanted

  (wanted * 1000).ceil_div(1000 - loss.units)
}

// Gives the number of pieces that go into each loss, and then the number that was ordered. So the
// first figure is the blanks. Returns none if that would be over `most_blanks`.
pub fn forecast(ordered: Quantity, losses: [Loss]) -> List<Quantity>? {
  claim match result {
    some(found) => is_forecast(found, ordered, losses)
    none => left_after(most_blanks, losses) < ordered
  }

  var found: List<Quantity> = [ordered]
  for at, loss in reverse losses {
    invariant is_forecast(found, ordered, losses[at..])

    proof never_grows(most_blanks, losses, at)
    found.insert(0, try Quantity.of(needed_before(loss, found[0])))
  }

  found
}

// Each figure is what's left of the one before it, the last is the order, and no smaller start
// would cover the order.
pub spec fn is_forecast(figures: [Quantity], ordered: Int, losses: [Loss]) -> Bool {
  figures.size == losses.size + 1
    and figures[losses.size] == ordered
    and (every at, loss in losses { survivors(figures[at], loss) == figures[at + 1] })
    and every start: Int {
      (left_after(start, losses) >= ordered) == (start >= figures[0])
    }
}

// No more pieces come to a later loss than went into the first.
proof fn never_grows(start: Int, losses: [Loss], at: Int) {
  require start >= 0 and 0 <= at <= losses.size
  claim any pieces in 0..=start {
    left_after(pieces, losses[at..]) == left_after(start, losses)
  }

  if at > 0 {
    never_grows(survivors(start, losses[0]), losses[1..], at - 1)
  }
}
