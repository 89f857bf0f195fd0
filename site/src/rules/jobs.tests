import ./fixtures { layer }

fn gilded_blue_service() -> Order {
  Order(
    1,
    layers: [layer(1, 1020, 1060), layer(2, 740, 790, over: [1])],
    pieces: [
      Piece { id: 1, name: "Plate", quantity: 48 },
      Piece { id: 2, name: "Cup", quantity: 48, without: [2] },
    ],
    losses: Losses { sorting: 2.5, hard_firing: 10, enamel_firing: 5, inspection: 0 },
  )
}

test "each firing costs a piece the loss for its kind of kiln" {
  job = Job.of(gilded_blue_service()) else panic("the order is possible")
  expect job.batches[0].stages == [:sorting, :firing(0), :firing(1), :inspection]
  expect job.batches[0].forecast == [59, 57, 51, 48, 48]
  expect job.batches[0].passage(:firing(1)) == (51, 48)
}

test "a piece stays out of a firing that has none of its layers" {
  job = Job.of(gilded_blue_service()) else panic("the order is possible")
  expect job.batches[1].forecast == [56, 54, 48, 48]
  expect job.batches[1].passage(:firing(1)) is none
}

test "a firing is hard from 1000 degrees up" {
  expect Firing { layers: [], coolest: 990, hottest: 1010 }.is_hard()
  expect Firing { layers: [], coolest: 990, hottest: 1001 }.is_hard()
  expect not Firing { layers: [], coolest: 990, hottest: 1000 }.is_hard()
  expect not Firing { layers: [], coolest: 996, hottest: 999 }.is_hard()
  expect not Firing { layers: [], coolest: 990, hottest: 1008, dial: :degrees }.is_hard()
}

test "a firing is charged by its setting, on either side of 1000 degrees" {
  losses = Losses { sorting: 0, hard_firing: 50, enamel_firing: 20, inspection: 0 }
  plan = [
    Firing { layers: [layer(1, 990, 1010)], coolest: 990, hottest: 1010 },
    Firing { layers: [layer(2, 990, 1000)], coolest: 990, hottest: 1000 },
  ]
  expect batch_for(Piece { id: 1, name: "Cup", quantity: 8 }, plan, losses)?.forecast
    == some([20, 20, 10, 8, 8])
}

test "there's no job while a wish can't be met, or the layers can't be fired" {
  var order = gilded_blue_service()
  order.set_wish(:microwave, true)
  expect Job.of(order) is not none
  order.change_layer(2, :material(:burnish_gold))
  expect Job.of(order) is none
  order.set_wish(:microwave, false)
  order.set_covering(1, 2, true)
  expect Job.of(order) is none
}
