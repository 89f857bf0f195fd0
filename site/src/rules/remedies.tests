import ./firings
import ./fixtures { Sketch, layer, order_of, sketched_order }

fn first_remedies(order: Order) -> List<Remedy> { suggest(problems.find(order)[0], order) }

test "cobalt over gold can be turned over, made in a cooler colour, or moved off the gold" {
  gold = Layer(1, :burnish_gold)
  cobalt = Layer { ..Layer(2, :in_glaze_colour), beneath: [1] }
  expect first_remedies(order_of([gold, cobalt]))
    == [:turn_over(cobalt, gold), :substitute([cobalt], :enamel), :keep_clear(cobalt, gold)]
}

test "layers aren't turned over if that would make a circle" {
  stack = [layer(1, 400, 500), layer(2, 450, 1400, over: [1]), layer(3, 1300, 1400, over: [2])]
  expect first_remedies(order_of(stack))
    == [:keep_clear(stack[1], stack[0]), :keep_clear(stack[2], stack[1])]
}

test "two layers that cover each other aren't kept clear, even as a link of a longer circle" {
  (a, b, c) =
    (layer(1, 700, 800, over: [3]), layer(2, 700, 800, over: [1, 3]), layer(3, 700, 800, over: [2]))
  expect first_remedies(order_of([a, b, c]))
    == [:keep_clear(b, a), :turn_over(b, c), :turn_over(c, b), :keep_clear(a, c)]
}

test "a substitute has to meet every wish" {
  gold = Layer(1, :burnish_gold)
  var order = order_of([gold], wishes: [:dishwasher])
  expect first_remedies(order) == [:substitute([gold], :hard_gold), :waive(:dishwasher)]
  order.set_wish(:microwave, true)
  expect first_remedies(order) == [:substitute([gold], :mica_gold), :waive(:dishwasher)]
}

test "a substitute isn't offered if it would ruin what's beneath it" {
  gold = Layer { ..Layer(2, :burnish_gold), beneath: [1] }
  order = order_of([layer(1, 700, 760), gold], wishes: [:microwave])
  expect first_remedies(order) == [:waive(:microwave)]
}

test "an upside-down range can have its ends swapped" {
  var order = order_of([layer(1, 840, 780)])
  remedies = first_remedies(order)
  remedies[0].apply(edit order)
  expect order.layers == [layer(1, 780, 840)]
}

test "taking the first suggestion each time ends in a plan" (sketches: List<Sketch>) {
  var order = sketched_order(sketches)
  for _ in 0..20 {
    problem = problems.sequence_problems(order.layers).first() else break
    remedies = suggest(problem, order)
    remedies[0].apply(edit order)
  }

  expect firings.schedule(order.layers) is not none
}
