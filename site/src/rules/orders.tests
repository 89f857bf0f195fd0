import ./fixtures { layer }

fn stack_of_three() -> Order {
  layers = [layer(1, 800, 900), layer(2, 800, 900, over: [1]), layer(3, 800, 900, over: [2])]
  Order(1, layers: layers, pieces: [Piece { id: 1, name: "Cup", quantity: 6, without: [3] }])
}

test "removing a middle layer leaves the top one over the bottom one" {
  var order = stack_of_three()
  order.remove_layer(2)
  expect order.layers.map(it => (it.id, it.beneath)) == [(1, []), (3, [1])]
}

test "removing one of two layers that cover each other doesn't leave the other over itself" {
  var order = Order(1, layers: [layer(1, 800, 900, over: [2]), layer(2, 800, 900, over: [1])])
  order.remove_layer(2)
  expect order.layers[0].beneath == []
}

test "a new layer inherits nothing from a removed one that had its id" {
  var order = stack_of_three()
  order.set_covering(1, 3, true)
  order.remove_layer(3)
  expect order.add_layer(:enamel) == 3
  expect order.pieces[0].carries(order.layers[2])
  expect not order.layers.any(it => it.covers(order.layers[2]))
}

test "a new material brings its range, and keeps the colour if it can" {
  var band = Layer(1, :in_glaze_colour)
  band.set_material(:soft_enamel)
  expect (band.title(), band.low, band.high) == ("Mazarine blue rim ground", 740, 790)
  expect not band.suits(:dishwasher) and band.suits(:microwave)
  band.set_material(:hard_gold)
  expect band.title() == "Gold rim ground"
  expect band.suits(:dishwasher) and not band.suits(:microwave)
}

test "a piece that goes without the gold is safe in a microwave" {
  var order = Order(1)
  gold = order.add_layer(:burnish_gold)
  order.add_piece("Plate", 6)
  order.add_piece("Cup", 6)
  order.set_carried(2, gold, false)
  expect order.pieces.map(piece => order.is_safe_for(:microwave, piece)) == [false, true]
}

test "an edit that names a layer that has gone changes nothing" {
  var order = stack_of_three()
  order.set_covering(1, 4, true)
  order.set_covering(4, 1, true)
  order.set_carried(1, 4, false)
  expect order == stack_of_three()
}

test "keeping two layers clear takes the covering away, even if it's been turned over since" {
  var order = stack_of_three()
  (upper, lower) = each((1, 0), (0, 1))
  for _ in 0..2 {
    order.keep_clear(stack_of_three().layers[upper], stack_of_three().layers[lower])
  }

  expect order.layers.map(it => it.beneath) == [[], [], [2]] and order.kept_clear == [Pair(1, 2)]
}

test "a layer isn't kept clear of itself, or of one that has gone" {
  looped = layer(1, 800, 900, over: [1])
  var order = Order(1, layers: [looped])
  order.keep_clear(looped, looped)
  order.keep_clear(looped, layer(2, 800, 900))
  expect order == Order(1, layers: [layer(1, 800, 900)])
}

test "a new layer isn't kept clear of anything, though a removed one with its id was" {
  var order = stack_of_three()
  order.keep_clear(copy order.layers[2], copy order.layers[1])
  order.remove_layer(3)
  expect order.add_layer(:enamel) == 3 and order.kept_clear == []
}
