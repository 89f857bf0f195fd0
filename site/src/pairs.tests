// Layers that are kept clear of each other, from the remedy's button to both papers.
import json
import random
import test_tabs { BrowserTab, css, open_blank_tab, open_tab, wait }
import ./rules/books { Book }
import ./rules/fixtures { layer, order_of }
import ./views/readings { blanks_on_card }
import ./views/steps { choose_for, copy_by_file, cover, keep_blue_clear, type_and_leave }

with test_tabs

fn remove(tab: BrowserTab, title: Str) {
  tab.click("Order form")
  tab.click("Details of {title}")
  tab.click("Remove this layer")
}

fn on_the_card(tab: BrowserTab) -> List<Text> {
  tab.click("Route card")
  expect tab.is_visible("Print the route card")
  tab.texts(css(".coats li"))
}

fn on_the_confirmation(tab: BrowserTab) -> List<Text> {
  tab.click("Confirmation")
  expect tab.is_visible("Print the confirmation")
  tab.texts(css(".paper p")).filter(text => text.contains("kept apart"))
}

fn on_the_form(tab: BrowserTab) -> List<Text> {
  tab.click("Order form")
  tab.texts(css(".pairs p"))
}

// How many times the card mentions a pair, and how many times the confirmation does.
fn mentions(tab: BrowserTab) -> (Int, Int) {
  (on_the_card(tab).count(line => line.contains("Keep clear")), on_the_confirmation(tab).size)
}

fn promise(names: Str) -> Text {
  "{names} will be kept apart, though the picture may show them overlapping."
}

test "both papers say that two layers are to be kept clear" {
  tab = keep_blue_clear()
  expect on_the_card(tab) == [
    "Blue trellis. In-glaze transfer, willow blue. Keep clear of Gold garland.",
    "Gold garland. Bright gold. Keep clear of Blue trellis.",
    "Claret cypher. Enamel, claret, lettered SC.",
    "Gold lines. Burnish gold. Over Blue trellis.",
  ]
  expect tab.texts(css(".step h3"))[1..3] == ["Firing 1 at 1020 °C", "Firing 2 at 780 °C"]
  expect blanks_on_card(tab) == "Dinner plate × 135, Side plate × 135"
  expect on_the_confirmation(tab) == [promise("Gold garland and Blue trellis")]
}

test "a pair follows a new name through a reload, a repeat and a file" {
  tab = keep_blue_clear()
  tab.click("Details of Gold garland")
  tab.type("Layer's name", "Laurel")
  tab.reload()
  for number in [1002, 1004, 1005] {
    if number == 1004 { choose_for(tab, 1002, "Repeat as a new order") }
    if number == 1005 { copy_by_file(tab, 1002) }
    expect on_the_card(tab)[..2] == [
      "Blue trellis. In-glaze transfer, willow blue. Keep clear of Laurel.",
      "Laurel. Bright gold. Keep clear of Blue trellis.",
    ]
    expect on_the_confirmation(tab) == [promise("Laurel and Blue trellis")]
    expect tab.is_visible("Confirmation of order No. {number}")
  }
}

test "several layers to keep clear of are listed, with a name that would read as two in quotes" {
  tab = keep_blue_clear()
  cover(tab, "Blue trellis", "Claret cypher")
  tab.click("Keep Blue trellis clear of Claret cypher")
  tab.click("Details of Gold garland")
  tab.type("Layer's name", "Oak and ivy")
  expect on_the_card(tab)[0].ends_with(" Keep clear of “Oak and ivy” and Claret cypher.")
  expect on_the_confirmation(tab)
    == [promise("“Oak and ivy” and Blue trellis"), promise("Blue trellis and Claret cypher")]
}

test "a pair stays on the form, but is printed only while some piece has both layers" {
  tab = keep_blue_clear()
  tab.click("Gold garland on Dinner plate")
  tab.click("Blue trellis on Side plate")
  expect mentions(tab) == (0, 0)
  expect on_the_form(tab) == [
    "Gold garland and Blue trellis are kept clear of each other. No piece has both, so the papers don't mention it.",
  ]
  tab.click("Gold garland on Dinner plate")
  expect mentions(tab) == (2, 1)
  expect on_the_form(tab) == ["Gold garland and Blue trellis are kept clear of each other."]
}

test "a covering ends a pair, Undo brings it back, and dropping it brings no covering back" {
  tab = keep_blue_clear()
  cover(tab, "Gold garland", "Blue trellis")
  expect on_the_form(tab) == [] and mentions(tab) == (0, 0)
  expect on_the_card(tab)[1] == "Gold garland. Bright gold. Over Blue trellis."
  tab.click("Undo")
  expect on_the_card(tab)[1] == "Gold garland. Bright gold. Keep clear of Blue trellis."
  expect on_the_form(tab).size == 1
  tab.click("Drop the pair Gold garland and Blue trellis")
  expect on_the_form(tab) == [] and mentions(tab) == (0, 0)
  expect on_the_card(tab)[..2]
    == ["Blue trellis. In-glaze transfer, willow blue.", "Gold garland. Bright gold."]
}

test "a typed covering ends a pair too, and one Ctrl+Z brings the pair back" {
  tab = keep_blue_clear(is_real: true)
  garland_covers = css(".layer:first-child .chip")
  type_and_leave(tab, "Gold garland covers", "blue trellis")
  expect tab.texts(garland_covers) == ["Blue trellis ×"] and tab.count(css(".pairs")) == 0
  expect tab.texts(css(".firing h3")) == ["Firing 1 at 1020 °C", "Firing 2 at 780 °C"]
  tab.press("control+z")
  expect on_the_form(tab) == ["Gold garland and Blue trellis are kept clear of each other."]
  expect tab.count(garland_covers) == 0
}

test "a pair outlasts a layer between the two, and goes with either of its own" {
  tab = open_tab("/")
  cover(tab, "Mazarine ground", "Rosebuds")
  tab.click("Keep Mazarine ground clear of Rosebuds")
  card = on_the_card(tab)
  expect card.has("Ivory panels. Groundlay, ivory. Over Mazarine ground. Not on Saucer.")
  expect card.has(
    "Rosebuds. Soft enamel, rose. Over Ivory panels. Keep clear of Mazarine ground. Not on Saucer."
  )
  remove(tab, "Ivory panels")
  expect on_the_card(tab)
    .has("Rosebuds. Soft enamel, rose. Keep clear of Mazarine ground. Not on Saucer.")
  expect on_the_confirmation(tab) == [promise("Mazarine ground and Rosebuds")]
  remove(tab, each("Rosebuds", "Mazarine ground"))
  expect on_the_form(tab) == [] and mentions(tab) == (0, 0)
}

test "a double click drops only one pair" {
  tab = keep_blue_clear()
  cover(tab, "Blue trellis", "Claret cypher")
  tab.click("Keep Blue trellis clear of Claret cypher")
  tab.double_click("Drop the pair Gold garland and Blue trellis")
  expect on_the_form(tab) == ["Blue trellis and Claret cypher are kept clear of each other."]
}

test "two layers that cover each other can be put either way up, and make no pair" {
  tab = open_tab("/")
  at_first = on_the_card(tab)
  tab.click("Order form")
  cover(tab, "Printed leaves", "Painted roses")
  expect tab.texts(css(".remedies button")) == [
    "Put Painted roses over Printed leaves instead",
    "Put Printed leaves over Painted roses instead",
  ]
  tab.click("Put Painted roses over Printed leaves instead")
  expect on_the_card(tab) == at_first
  expect tab.texts(css(".step h3"))[1..4]
    == ["Firing 1 at 1040 °C", "Firing 2 at 830 °C", "Firing 3 at 760 °C"]
  expect on_the_confirmation(tab) == [] and on_the_form(tab) == []
}

test "a book from before there were pairs opens with none" {
  tab = keep_blue_clear()
  older = (tab.stored(:local, "order book") else "")
    .replace(`"kept_clear":[{"first":1,"second":2}],`, "")
    .replace(`"kept_clear":[],`, "")
  expect not older.contains("kept_clear")
  tab.store(:local, "order book", older)
  tab.reload()
  expect on_the_card(tab)[0] == "Blue trellis. In-glaze transfer, willow blue."
}

// What the clerk has said about five layers, L0 to L4, and two pieces. It's worked out from the
// words on the controls, and never from the saved order.
data Meant {
  layers: List<Int> = [0, 1, 2, 3, 4],
  // Each has the upper layer first.
  coverings: List<(Int, Int)> = [(1, 0), (2, 1), (3, 2), (4, 2)],
  // Each pair is here both ways round.
  apart: List<(Int, Int)> = [],
  unticked: List<(Text, Int)> = [],
}

const pieces: List<Text> = ["Plate", "Cup"]

fn Meant.forget_pair(edit self, a: Int, b: Int) {
  @apart.retain(it => it != (a, b) and it != (b, a))
}

fn Meant.cover(edit self, upper: Int, lower: Int) {
  @forget_pair(upper, lower)
  if not @coverings.has((upper, lower)) { @coverings.push((upper, lower)) }
}

fn Meant.remove(edit self, gone: Int) {
  @layers.retain(it => it != gone)
  for upper in @layers {
    for lower in @layers {
      is_through_it = @coverings.has((upper, gone)) and @coverings.has((gone, lower))
      if is_through_it and upper != lower and not @apart.has((upper, lower)) {
        @coverings.push((upper, lower))
      }
    }
  }

  @coverings.retain(it => it.0 != gone and it.1 != gone)
  @apart.retain(it => it.0 != gone and it.1 != gone)
}

fn Meant.is_printed(self, a: Int, b: Int) -> Bool {
  @apart.has((a, b))
    and pieces.any(piece => not @unticked.has((piece, a)) and not @unticked.has((piece, b)))
}

// Each layer needs more heat than the one two below it can stand.
fn open_stack(meant: Meant) -> BrowserTab {
  var order = order_of(meant.layers.map(id => {
    over = meant.coverings.filter(it => it.0 == id).map(it => it.1)
    layer(id, 700 + 40 * id, 750 + 40 * id, over: over)
  }))

  order.add_piece("Cup", 6)
  var book = Book.of_examples()
  tab = open_blank_tab()
  tab.store(:tab, "open order", "{book.add(order)}")
  tab.store(:local, "order book", json.encode(book))
  tab.visit("/")
  tab
}

fn layers_named(text: Str) -> List<Int> {
  text.split_text("L").list()[1..].filter_map(rest => rest.first_bytes(1).to_int())
}

fn work_a_control(tab: BrowserTab, edit meant: Meant, edit dice: random.Rng) {
  row = dice.below(meant.layers.size)
  (a, b) = (meant.layers[row], meant.layers[dice.below(meant.layers.size)])
  match dice.below(9) {
    0 if meant.layers.size > 3 => {
      remove(tab, "L{a}")
      meant.remove(a)
    }
    1 | 2 => {
      // A layer that was on no piece would hold the papers back.
      piece = meant.unticked.first_where(it => it.1 == a)?.0 else pieces[dice.below(2)]
      tab.click("L{a} on {piece}")
      if meant.unticked.has((piece, a)) {
        meant.unticked.retain(it => it.1 != a)
      } else {
        meant.unticked.push((piece, a))
      }
    }
    3 if meant.apart.first() is some((one, other)) => {
      tab.click("Drop the pair L{min(one, other)} and L{max(one, other)}")
      meant.forget_pair(one, other)
    }
    _ if meant.coverings.has((a, b)) => {
      tab.click(css(".layer:nth-child({row + 1}) [aria-label='Remove: L{b}']"))
      meant.coverings.retain(it => it != (a, b))
    }
    _ if a != b => {
      cover(tab, "L{a}", "L{b}")
      meant.cover(a, b)
    }
    else => {}
  }

  wait(1s)
}

// Takes remedies about coverings until the order can be made.
fn mend(tab: BrowserTab, edit meant: Meant, edit dice: random.Rng) {
  while tab.count(css(".problem")) > 0 {
    buttons = ".problem:first-child button"
    offers = tab.texts(css(buttons)).filter(offer => not offer.starts_with("Use "))
    offer = offers[dice.below(offers.size)]
    tab.click(css(buttons, text: offer))
    [a, b] = layers_named(offer) else panic("{offer} should name two layers")
    if offer.starts_with("Keep ") {
      expect not meant.coverings.has((b, a))
      meant.coverings.retain(it => it != (a, b))
      meant.apart.extend([(a, b), (b, a)])
    } else {
      meant.coverings.retain(it => it != (b, a))
      meant.cover(a, b)
    }

    wait(1s)
  }
}

fn named_after(words: Str, line: Str) -> List<Int> {
  layers_named((line.cut_text(words).1 else "").cut('.').0)
}

test "whatever the clerk has said about two layers, both papers say that and no more" {
  set_time_limit(120s)
  var dice = random.new(u64(each(0..12))), meant = Meant {}
  tab = open_stack(meant)
  for _ in 0..4 {
    for _ in 0..3 { work_a_control(tab, edit meant, edit dice) }
    mend(tab, edit meant, edit dice)

    card = on_the_card(tab)
    var promises = List<Text>()
    for a in meant.layers {
      line = card.first_where(it => it.starts_with("L{a}.")) else panic("every layer is listed")
      apart = meant.layers.filter(b => meant.is_printed(a, b))
      expect named_after("Keep clear of", line) == apart
      expect named_after("Over", line) == meant.layers.filter(b => meant.coverings.has((a, b)))
      promises.append(apart.filter(b => a < b).map(b => promise("L{a} and L{b}")))
    }

    expect on_the_confirmation(tab).sorted() == promises
    expect on_the_form(tab).map(line => Text(line.cut_text(" are ").0)).sorted()
      == meant.apart.filter(it => it.0 < it.1).map(it => "L{it.0} and L{it.1}").sorted()
  }
}
