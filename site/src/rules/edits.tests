import ./explanations
import ./fixtures { after }
import ./problems

test "choosing a layer's own material again keeps what was copied from the supplier's sheet" {
  corrections = [Edit.layer(7, :high(760)), :layer(7, :is_dishwasher_safe(true))]
  expect after(corrections + [:layer(7, :material(:burnish_gold))]) == after(corrections)
}

test "a remedy changes the layers that it names, and keeps the others' corrections" {
  var order = after([:layer(3, :high(760)), :carrying(1, 7, false), :wish(:microwave, true)])
  remedy = remedies.suggest(problems.find(order)[0], order)[0]
  expect explanations.offer(remedy) == "Use mica gold for Gold scrolls and Gold lines"
  Edit.remedy(remedy).apply(edit order)
  expect order.layers.map(layer => Int(layer.high)) == [1060, 880, 760, 850, 840, 840, 840]
  expect order.layers[6].beneath == [1] and order.pieces[0].without == [7]
}

test "swapping the ends of a range swaps the heats that it has now" {
  as_drawn = after([:layer(7, :low(800))]).layers[6]
  swapped = after([:layer(7, :low(820)), :remedy(:swap_ends(as_drawn))]).layers[6]
  expect (swapped.low, swapped.high) == (790, 820)
}

test "a date, a covering or a count is in an order once it's made, and not if it's refused" {
  sent: List<Edit> = [:run(1, :start)]
  (before, asked, is_taken): (List<Edit>, Edit, Bool) = each(
    (sent, :due(time.Date.parse("2027-06-15")), true),
    ([], :covering(4, 2, true), true),
    ([], :covering(5, 4, false), true),
    ([], :covering(4, 8, true), false),
    (sent, :covering(4, 2, true), false),
    (sent, :run(1, :count(4, :sorting, 29)), true),
    (sent, :run(1, :count(4, :sorting, 30)), false),
    (sent, :run(2, :count(4, :sorting, none)), false),
  )
  expect not asked.is_already_in(after(before))
  expect asked.is_already_in(after(before + [asked])) == is_taken
}

test "keystrokes join only within one field" {
  typed = [
    Edit.customer("A"), :pattern("A"), :notes("A"), :layer(1, :name("A")),
    :layer(2, :name("A")), :layer(1, :lettering("A")), :piece(1, :name("A")), :piece(2, :name("A")),
  ]
  expect Set.of(typed.filter_map(it => it.typed_field())).size == typed.size
  expect Edit.layer(1, :name("A")).typed_field() == Edit.layer(1, :name("Ab")).typed_field()
  expect Edit.layer(1, :high(800)).typed_field() is none and Edit.due(none).typed_field() is none
}

test "a layer can be covered unfired until it's given another material, and then if it's ticked" {
  printed = after([]).layers[3]
  for material in [Material.copperplate, :litho] {
    change = each(Edit.layer(4, :material(material)), :remedy(:substitute([printed], material)))
    expect after([change]).layers[3].takes_cover_unfired == (material == :copperplate)
    expect after([change, :layer(4, :takes_cover_unfired(true))]).layers[3].takes_cover_unfired
  }
}
