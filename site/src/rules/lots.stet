// One piece's share of a run, and the counts that the shop has made of it.
import json { Json }
import ./breakage { Amount, Loss, Quantity, left_after }

// The blanks were drawn to deliver `quantity`. `counts` has the good ones out of each stage of the
// piece's route, as far as it has come.
pub type Lot {
  pub readonly piece: Int,
  pub readonly quantity: Quantity,
  pub readonly blanks: Quantity,
  pub readonly counts: List<Amount>,
}
  // A count never rises from one stage to the next.
  claim every at, count in @counts {
    count <= (if at == 0 { @blanks } else { @counts[at - 1] })
  }
  // A 0 ends the piece's run.
  claim every at, count in @counts { count > 0 or at == @counts.size - 1 }

pub Lot is Json

pub fn Lot.new(piece: Int, quantity: Quantity, blanks: Quantity) -> Lot {
  Lot { piece, quantity, blanks, counts: [] }
}

pub fn Lot.is_ended(self) -> Bool { @counts.last() == 0 }

// The least and the most that can be entered at this place on the route. It's none if the stage
// before has no count yet, or nothing came out of that.
pub fn Lot.range_at(self, at: Size) -> (Amount, Amount)? {
  most: Amount = if at == 0 { @blanks } else { try @counts.get(at - 1) }
  if most == 0 { return none }
  (@counts.get(at + 1) else 0, most)
}

// Enters or corrects a count, or clears it if it's none. One that's refused changes nothing.
pub fn Lot.enter(edit self, at: Size, good: Int?) {
  claim is_entered(old self, self, at, good)

  count = good else {
    if at == @counts.size - 1 { @counts.truncate(at) }
    return
  }

  (least, most) = @range_at(at) else return
  if count < least or count > most { return }
  later: List<Amount> = if count > 0 and at < @counts.size { @counts[at + 1..] } else { [] }
  @counts = @counts[..at] + [count] + later
}

// The count is taken just when the rules allow it, and the others stay. A count that's corrected to
// 0 ends the run there, so the 0 after it goes.
pub spec fn is_entered(was: Lot, now: Lot, at: Int, good: Int?) -> Bool {
  size = was.counts.size
  (now.piece, now.quantity, now.blanks) == (was.piece, was.quantity, was.blanks) and match good {
    some(count) if is_allowed(was, at, count) => now.counts.size
        == (if count == 0 { at + 1 } else { max(size, at + 1) })
      and every i, kept in now.counts {
        kept == (if i == at { count } else { was.counts[i] })
      }
    none if at == size - 1 => now.counts == was.counts[..at]
    else => now.counts == was.counts
  }
}

spec fn is_allowed(lot: Lot, at: Int, count: Int) -> Bool {
  0 <= at <= lot.counts.size
    and 0 <= count <= lot.blanks
    and (at == 0 or (lot.counts[at - 1] > 0 and count <= lot.counts[at - 1]))
    and (at + 1 >= lot.counts.size or count >= lot.counts[at + 1])
}

// `losses` has the stated loss of each stage on the piece's route.
pub fn Lot.expected(self, losses: [Loss]) -> Amount {
  claim result == left_after(@counts.last() else @blanks, losses[@counts.size..])

  breakage.remaining(@counts.last() else @blanks, losses[@counts.size..])
}
