import ./firings
import ./fixtures { Sketch, layer, sketched }

test "a firing is kept apart for the heat, or for a layer that it covers" {
  plan = firings.schedule([layer(1, 1000, 1050), layer(2, 800, 850), layer(3, 800, 850, over: [2])])
    else panic("these can be fired")
  expect why_separate(plan, 0) is none
  expect why_separate(plan, 1) == "Firing 1 is too hot for L2."
  expect why_separate(plan, 2) == "L2 must be fired before L3 can go on."
}

test "every firing but the first has a reason" (sketches: List<Sketch>) {
  plan = firings.schedule(sketched(sketches)) else return
  for at in 1..plan.size { expect why_separate(plan, at) is not none }
}

test "a window of under ten degrees gets a caution" {
  expect caution(Firing { layers: [], coolest: 795, hottest: 805 }) is none
  expect caution(Firing { layers: [], coolest: 800, hottest: 809 })
    == "The kiln has little room to stray: 0\u{a0}°C down and 9\u{a0}°C up."
  expect caution(Firing { layers: [], coolest: 800, hottest: 800 })
    == "The kiln has no room to stray in this firing."
}

// How far down and up a kiln may stray, by the figures in this sentence. A figure that isn't
// followed by a direction is taken to go for both.
fn room_promised(sentence: Str) -> (Int, Int) {
  var down = 0, up = 0
  words = sentence.replace(".", "").split(' ').list().map(word => Text(word))
  for at, word in words {
    figure = word.strip_suffix("\u{a0}°C")?.to_int() else continue
    if words.get(at + 1) != "up" { down = max(down, figure) }
    if words.get(at + 1) != "down" { up = max(up, figure) }
  }

  (down, up)
}

test "no caution promises more room than its window leaves, and a narrow one gives all there is" {
  dial = each(firings.Dial.tens, :degrees)
  for coolest in 400..=1400 {
    for hottest in coolest..=1400 {
      firing = Firing { layers: [], coolest, hottest, dial }
      (down, up) = room_promised(caution(firing) else "")
      expect coolest <= firing.heat() - down and firing.heat() + up <= hottest
      if hottest - coolest < 10 { expect down + up == hottest - coolest }
    }
  }
}

test "a wider window gets a caution if its setting is under five degrees from an end" {
  bottom = "The kiln is set close to the bottom of its window."
  top = "The kiln is set close to the top of its window."
  expect caution(Firing { layers: [], coolest: 800, hottest: 810 }) == bottom
  expect caution(Firing { layers: [], coolest: 796, hottest: 814 }) == bottom
  expect caution(Firing { layers: [], coolest: 795, hottest: 815 }) is none
  expect caution(Firing { layers: [], coolest: 801, hottest: 811 }) == top
  expect caution(Firing { layers: [], coolest: 787, hottest: 804 }) == top
  expect caution(Firing { layers: [], coolest: 787, hottest: 805 }) is none
}

test "an order that was sent before the steps gets no new caution" {
  expect caution(Firing { layers: [], coolest: 800, hottest: each(810..830), dial: :degrees })
    is none
}

const pool: List<Text> = [
  "Cup", "Saucer", "Stand", "Cup and saucer", "Cup, saucer", "Saucer AND stand",
  "Cup\u{a0}and stand", "Cup, saucer and stand",
]

test "no two choices of names read the same when they're listed" {
  var readings = Set<Text>()
  for choice in 0..256 {
    chosen = pool.filter(name => (choice >> (pool.find(name) else 0)) % 2 == 1)
    expect readings.add(names.as_read(listed(chosen)))
  }
}
