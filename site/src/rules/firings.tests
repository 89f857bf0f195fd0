import ./fixtures { Sketch, layer, sketched }

fn summary(layers: [Layer]) -> List<Text>? {
  (try schedule(layers)).map(firing => {
    names = firing.layers.map(it => it.name).join(" ")
    "{names} at {firing.heat()} ({firing.coolest}-{firing.hottest})"
  })
}

test "no layers need no firings" { expect summary([]) == some([]) }

test "layers whose ranges overlap share a firing, in the middle of the overlap" {
  expect summary([layer(1, 780, 840), layer(2, 800, 860)]) == some(["L1 L2 at 820 (800-840)"])
}

test "ranges that only touch share a firing, and a degree apart they don't" {
  expect summary([layer(1, 700, 800), layer(2, 800, 900)]) == some(["L1 L2 at 800 (800-800)"])
  expect summary([layer(1, 700, 799), layer(2, 800, 900)])
    == some(["L2 at 850 (800-900)", "L1 at 749 (700-799)"])
}

test "a layer is fired before it's covered, and still limits the later firing" {
  expect summary([layer(2, 780, 900, over: [1]), layer(1, 760, 820)])
    == some(["L1 at 800 (780-820)", "L2 at 800 (780-820)"])
}

test "a layer that takes cover unfired shares the firing, and goes on first" {
  print = Layer { ..layer(1, 780, 850), takes_cover_unfired: true }
  expect summary([layer(2, 780, 840, over: [1]), print]) == some(["L1 L2 at 810 (780-840)"])
}

test "a delicate layer waits until an unrelated hot one is done" {
  layers = [layer(1, 700, 750), layer(2, 800, 900), layer(3, 800, 850, over: [2])]
  expect summary(layers)
    == some(["L2 at 850 (800-900)", "L3 at 825 (800-850)", "L1 at 725 (700-750)"])
}

test "a hot layer can't go over a delicate one, even with another between them" {
  expect schedule([layer(1, 700, 799), layer(2, 800, 900, over: [1])]) is none
  expect schedule([
    layer(1, 700, 780),
    layer(2, 750, 850, over: [1]),
    layer(3, 800, 900, over: [2]),
  ]) is none
}

test "a circle of layers, and a range that's upside down, can't be fired" {
  expect schedule([layer(1, 700, 800, over: [2]), layer(2, 700, 800, over: [1])]) is none
  expect schedule([layer(1, 700, 800, over: [1])]) is none
  expect schedule([layer(1, 800, 700)]) is none
}

// This tries every way to deal the layers into so many firings, straight from the brief.
fn fits_by_trial(layers: [Layer], count: Int, dealt: List<Int> = []) -> Bool {
  if dealt.size < layers.size {
    for firing in 0..count {
      if fits_by_trial(layers, count, dealt: dealt + [firing]) { return true }
    }

    return false
  }

  for i, lower in layers {
    for j, other in layers {
      if dealt[j] >= dealt[i] and other.low > lower.high { return false }
      if not other.beneath.has(lower.id) { continue }
      if dealt[j] < dealt[i] { return false }
      if dealt[j] == dealt[i] and not lower.takes_cover_unfired { return false }
    }
  }

  true
}

fn has_circle(layers: [Layer]) -> Bool {
  var left: List<Layer> = layers
  for _ in layers {
    ids = left.map(it => it.id)
    left.retain(it => it.beneath.any(id => ids.has(id)))
  }

  not left.is_empty()
}

test "it needs as few firings as trying every arrangement does" (sketches: List<Sketch>) {
  layers = sketched(sketches)
  fewest = [0, 1, 2, 3, 4].first_where(count => fits_by_trial(layers, count))
  expect schedule(layers)?.size == if has_circle(layers) { none } else { fewest }
}
