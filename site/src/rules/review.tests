import ./edits { Edit }
import ./examples
import ./explanations
import ./fixtures { layer, order_of }
import ./orders { Losses }
import ./remedies
import ./stacking { bottom_up }

test "an order of exactly a million blanks gets its papers, and one more doesn't" {
  var order = order_of([layer(1, 700, 800)])
  order.losses = Losses { sorting: 50, hard_firing: 99.9, enamel_firing: 0, inspection: 0 }
  order.change_piece(1, :quantity(500_000))
  expect Review.of(order).job?.batches[0].blanks() == 1_000_000
  order.change_piece(1, :quantity(500_001))
  expect Review.of(order).problems == [:too_many_blanks(order.pieces[0])]
}

// The claims say nothing of a call that panics, and the page keys each problem and remedy by its
// subject.
test "any edited order is reviewed, and its problems put into words" (asked: List<Edit>) {
  var order = copy examples.all()[each(0..3)]
  for one in asked { one.apply(edit order) }
  found = Review.of(order).problems
  expect Set.of(found.map(problem => problem.subject())).size == found.size
  expect bottom_up(order.layers).sorted_by(it => it.id) == order.layers.sorted_by(it => it.id)
  for problem in found {
    expect not explanations.headline(problem).is_empty()
    expect (explanations.detail(problem) is none) == (problem is :missing(_))
    offered = remedies.suggest(problem, order)
    expect Set.of(offered.map(remedy => remedy.subject())).size == offered.size
    for remedy in offered {
      var mended = copy order
      remedy.apply(edit mended)
      expect not explanations.offer(remedy).is_empty() and not problems.find(mended).has(problem)
    }
  }
}
