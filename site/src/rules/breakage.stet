// Works backward from an order, through each expected loss, to the number of blanks to draw.

pub type Percent = Decimal(1)

pub type Loss = Percent
  where 0 <= it < 100, "Enter a percentage from 0 to 99.9, with at most one decimal place."

// Losses that would take more blanks than this for one shape are reported as a mistake.
pub const most_blanks = 1_000_000

pub type Quantity = Int where 1 <= it <= most_blanks, "Enter a whole number, from 1 to a million."

pub type Count = Int where 0 <= it <= most_blanks

// Part of a plate can't break, so what's left after a loss is rounded down.
pub spec fn survivors(count: Int, loss: Loss) -> Int { count * (1000 - loss.units) / 1000 }

pub spec fn left_after(count: Int, losses: [Loss]) -> Int {
  first = losses.first() else return count
  left_after(survivors(count, first), losses[1..])
}

// Works forward, with each loss rounded up.
pub fn remaining(count: Count, losses: [Loss]) -> Count {
  claim result == left_after(count, losses)

  var left = count
  for at, loss in losses {
    invariant left_after(left, losses[at..]) == left_after(count, losses)

    left = left * (1000 - loss.units) / 1000
  }

  left
}

// The fewest pieces that still leave `wanted` after this loss.
fn needed_before(loss: Loss, wanted: Quantity) -> Int {
  claim every count: Int { (survivors(count, loss) >= wanted) == (count >= result) }
  claim survivors(result, loss) == wanted and result >= wanted

  (wanted * 1000).ceil_div(1000 - loss.units)
}

// Gives the number of pieces that go into each loss, and then the number that was ordered. So the
// first count is the blanks. Returns none if that would be over `most_blanks`.
pub fn counts(ordered: Quantity, losses: [Loss]) -> List<Quantity>? {
  claim match result {
    some(found) => is_tally(found, ordered, losses)
    none => left_after(most_blanks, losses) < ordered
  }

  var found: List<Quantity> = [ordered]
  for at, loss in reverse losses {
    invariant is_tally(found, ordered, losses[at..])

    proof never_grows(most_blanks, losses, at)
    found.insert(0, try Quantity.of(needed_before(loss, found[0])))
  }

  found
}

// Each count is what's left of the one before it, the last is the order, and no smaller start
// would cover the order.
pub spec fn is_tally(counts: [Quantity], ordered: Int, losses: [Loss]) -> Bool {
  counts.size == losses.size + 1
    and counts[losses.size] == ordered
    and (every at, loss in losses { survivors(counts[at], loss) == counts[at + 1] })
    and every start: Int {
      (left_after(start, losses) >= ordered) == (start >= counts[0])
    }
}

// No more pieces come to a later loss than went into the first.
proof fn never_grows(start: Int, losses: [Loss], at: Int) {
  require start >= 0 and 0 <= at <= losses.size
  claim any count in 0..=start { left_after(count, losses[at..]) == left_after(start, losses) }

  if at > 0 {
    never_grows(survivors(start, losses[0]), losses[1..], at - 1)
  }
}
