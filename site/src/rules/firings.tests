import ./fixtures { Sketch, layer, sketched }

fn summary(layers: [Layer]) -> List<Text>? {
  (try schedule(layers)).map(firing => {
    names = firing.layers.map(it => it.name).join(" ")
    "{names} at {firing.heat()} ({firing.coolest}-{firing.hottest})"
  })
}

test "no layers need no firings" { expect summary([]) == some([]) }

test "layers whose ranges overlap share a firing, in the middle of the overlap" {
  expect summary([layer(1, 780, 840), layer(2, 800, 860)]) == some(["L1 L2 at 820 (800-840)"])
}

test "ranges that only touch share a firing, and a degree apart they don't" {
  expect summary([layer(1, 700, 800), layer(2, 800, 900)]) == some(["L1 L2 at 800 (800-800)"])
  expect summary([layer(1, 700, 799), layer(2, 800, 900)])
    == some(["L2 at 850 (800-900)", "L1 at 750 (700-799)"])
}

test "a layer is fired before it's covered, and still limits the later firing" {
  expect summary([layer(2, 780, 900, over: [1]), layer(1, 760, 820)])
    == some(["L1 at 800 (780-820)", "L2 at 800 (780-820)"])
}

test "a layer that takes cover unfired shares the firing, and goes on first" {
  print = Layer { ..layer(1, 780, 850), takes_cover_unfired: true }
  expect summary([layer(2, 780, 840, over: [1]), print]) == some(["L1 L2 at 810 (780-840)"])
}

test "a delicate layer waits until an unrelated hot one is done" {
  layers = [layer(1, 700, 750), layer(2, 800, 900), layer(3, 800, 850, over: [2])]
  expect summary(layers)
    == some(["L2 at 850 (800-900)", "L3 at 820 (800-850)", "L1 at 720 (700-750)"])
}

test "a hot layer can't go over a delicate one, even with another between them" {
  expect schedule([layer(1, 700, 799), layer(2, 800, 900, over: [1])]) is none
  expect schedule([
    layer(1, 700, 780),
    layer(2, 750, 850, over: [1]),
    layer(3, 800, 900, over: [2]),
  ]) is none
}

test "a circle of layers, and a range that's upside down, can't be fired" {
  expect schedule([layer(1, 700, 800, over: [2]), layer(2, 700, 800, over: [1])]) is none
  expect schedule([layer(1, 700, 800, over: [1])]) is none
  expect schedule([layer(1, 800, 700)]) is none
}

fn setting(coolest: Celsius, hottest: Celsius) -> Int {
  Firing { layers: [], coolest, hottest }.heat()
}

test "the setting is the step that's nearest the exact middle, and the cooler of two" {
  expect setting(740, 790) == 760 and setting(741, 790) == 770
  expect setting(400, 400) == 400 and setting(1400, 1400) == 1400 and setting(400, 1400) == 900
}

test "a narrow window is set to a step if it has one, and otherwise to its middle" {
  expect setting(780, 789) == 780 and setting(781, 790) == 790
  expect setting(781, 789) == 785 and setting(781, 788) == 784 and setting(783, 783) == 783
}

test "the setting is the best of the steps in the window, when each is tried" {
  steps = List.filled_by(101, at => 400 + 10 * at)
  for coolest in 960..=1040 {
    for hottest in coolest..=1040 {
      best = steps
        .filter(step => coolest <= step <= hottest)
        .min_by(step => (((step - coolest) - (hottest - step)).abs(), step))
      expect setting(coolest, hottest) == (best else coolest + (hottest - coolest) / 2)
    }
  }
}

// Neither end of a window rises from one firing to the next, so the setting mustn't either.
test "a window that's a degree cooler at either end never gets a hotter setting" {
  for coolest in 760..=800 {
    for hottest in coolest + 1..=800 {
      expect setting(coolest - 1, hottest) <= setting(coolest, hottest)
      expect setting(coolest, hottest - 1) <= setting(coolest, hottest)
    }
  }
}

// This tries every way to deal the layers into so many firings, straight from the brief.
fn fits_by_trial(layers: [Layer], count: Int, dealt: List<Int> = []) -> Bool {
  if dealt.size < layers.size {
    for firing in 0..count {
      if fits_by_trial(layers, count, dealt: dealt + [firing]) { return true }
    }

    return false
  }

  for i, lower in layers {
    for j, other in layers {
      if dealt[j] >= dealt[i] and other.low > lower.high { return false }
      if not other.beneath.has(lower.id) { continue }
      if dealt[j] < dealt[i] { return false }
      if dealt[j] == dealt[i] and not lower.takes_cover_unfired { return false }
    }
  }

  true
}

fn has_circle(layers: [Layer]) -> Bool {
  var left: List<Layer> = layers
  for _ in layers {
    ids = left.map(it => it.id)
    left.retain(it => it.beneath.any(id => ids.has(id)))
  }

  not left.is_empty()
}

test "it needs as few firings as trying every arrangement does" (sketches: List<Sketch>) {
  layers = sketched(sketches)
  fewest = [0, 1, 2, 3, 4].first_where(count => fits_by_trial(layers, count))
  expect schedule(layers)?.size == if has_circle(layers) { none } else { fewest }
}
