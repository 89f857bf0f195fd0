import ./examples

test "an order reads back as it was written" {
  for order in examples.all() { expect read(write(order)) == order }
}

test "an order with the highest ids that a file may have can be added to, and saved again" {
  text = write(examples.trentham())
    .replace(`"id":7`, `"id":4294967295`)
    .replace(`"id":4,"name":"Saucer"`, `"id":4294967295,"name":"Saucer"`)
  var order = read(text) else panic("those ids are allowed")
  _ = order.add_layer(:enamel)
  order.add_piece("Teapot", 1)
  expect read(write(order)) == order
}

test "other files are refused" {
  for text in ["", "Dear Sir", "[]", `{}`, `{"number": 7, "street": "High Street"}`] {
    expect read(text) is none
  }
}

test "a file that's been edited into nonsense is refused" {
  text = write(examples.trentham())
  for (sound, broken) in [
    (`"id":7`, `"id":6`),
    (`"id":4,"name":"Saucer"`, `"id":3,"name":"Saucer"`),
    (`"id":7`, `"id":9007199254740991`),
    (`"beneath":[4]`, `"beneath":[8]`),
    (`"without":[4,5]`, `"without":[4,8]`),
    (`"quantity":48`, `"quantity":0`),
    (`"high":1060`, `"high":10600`),
    (`"sorting":2.0`, `"sorting":100`),
  ] {
    expect text.contains(sound) and read(text.replace(sound, broken)) is none
  }
}

test "a file's pairs are read, unless they've been edited into nonsense" {
  text = write(examples.trentham())
  with_pairs = text.replace(`"kept_clear":[]`, `"kept_clear":[PAIRS]`)
  expect read(with_pairs.replace("PAIRS", `{"first":1,"second":3}`))?.kept_clear.size == 1
  for broken in [
    `{"first":1,"second":2}`,
    `{"first":2,"second":1}`,
    `{"first":1,"second":1}`,
    `{"first":1,"second":8}`,
    `{"first":1,"second":3},{"first":1,"second":3}`,
    `{"first":1,"second":3},{"first":3,"second":1}`,
  ] {
    expect read(with_pairs.replace("PAIRS", broken)) is none
  }
}

test "a file from before there were pairs opens with none" {
  older = write(examples.trentham()).replace(`"kept_clear":[],`, "")
  expect not older.contains("kept_clear") and read(older) == examples.trentham()
}
