import ./fixtures { Sketch, layer, order_of, sketched }

fn subjects(order: Order) -> List<Text> { find(order).map(problem => problem.subject()) }

test "a clash names the layers between the ruined one and the hottest one above it" {
  gold = layer(1, 740, 790)
  rose = layer(2, 780, 1100, over: [1])
  litho = layer(3, 800, 860, over: [1])
  cobalt = layer(4, 1020, 1060, over: [2])
  expect sequence_problems([cobalt, litho, rose, gold]) == [:too_hot([gold, rose, cobalt])]
}

test "a circle is reported once, without the layers that only lie on it" {
  ring = [
    layer(1, 700, 800, over: [3]),
    layer(2, 700, 800, over: [1]),
    layer(3, 700, 800, over: [2]),
  ]
  expect sequence_problems(ring + [layer(4, 900, 950, over: [1])]) == [:circle(ring)]
}

test "a range that's upside down isn't also blamed for a clash" {
  typo = layer(2, 900, 800, over: [1])
  expect sequence_problems([layer(1, 780, 820), typo]) == [:upside_down(typo)]
}

test "each wish lists the layers that go against it, by family" {
  var order = order_of([Layer(1, :soft_enamel), Layer(2, :burnish_gold), Layer(3, :hard_gold)])
  expect find(order) == []
  order.wishes = [:microwave, :dishwasher]
  expect find(order) == [
    :against_wish(:dishwasher, [order.layers[0]]),
    :against_wish(:dishwasher, [order.layers[1]]),
    :against_wish(:microwave, [order.layers[1], order.layers[2]]),
  ]
}

test "slips in the paperwork are found" {
  expect subjects(Order(1)) == ["missing customer", "missing layers", "missing pieces"]
  var order = order_of([layer(1, 700, 800), Layer { ..layer(2, 700, 800), name: " l1 " }])
  order.change_piece(1, :name(" "))
  order.change_piece(1, :quantity(1_000_000))
  order.set_carried(1, 1, false)
  expect subjects(order) == ["too many 1", "on no piece 1", "same title l1", "missing piece_name"]
}

test "two pieces may not share a name, though a piece and a layer may" {
  var order = order_of([layer(1, 700, 800)])
  order.add_piece("L1", 6)
  expect find(order) == []
  order.add_piece("plate ", 6)
  expect find(order) == [:same_piece_title("plate")] and jobs.Job.of(order) is none
}

test "two pieces with no names are only asked for names" {
  var order = order_of([layer(1, 700, 800)])
  for _ in 0..2 { order.add_piece("", 6) }
  expect find(order) == [:missing(:piece_name)]
}

fn is_stacked(chain: [Layer]) -> Bool {
  for at in 1..chain.size {
    if not chain[at].beneath.has(chain[at - 1].id) { return false }
  }

  true
}

test "whatever can't be scheduled gets an explanation, and a true one" (sketches: List<Sketch>) {
  layers = sketched(sketches)
  found = sequence_problems(layers)
  expect found.is_empty() == (firings.schedule(layers) is not none)
  for problem in found {
    expect match problem {
      :circle(chain) => is_stacked(chain + [chain[0]])
      :too_hot(chain) => is_stacked(chain) and top_of(chain).low > chain[0].high
      else => false
    }
  }
}

test "an order that isn't a job always has a problem to show" (order: Order) {
  expect jobs.Job.of(order) is not none or not find(order).is_empty()
}
