// An order as the clerk has entered it. It may be unfinished or impossible, which problems.stet
// finds out.
import fields
import json { Json }
import time
import ./breakage { Loss, Quantity }
import ./firings { Dial, Firing }
import ./layers { Layer, LayerEdit, Wish }
import ./materials { Material }
import ./pairs { Pair }
import ./requests { is_outcome }
import ./runs { Run }

// One shape in the service. It carries every layer of the pattern but those that it goes `without`.
pub data Piece { key id: Int, name: Text, quantity: Quantity, without: List<Int> = [] }

pub Piece is fields.Fields

pub fn Piece.title(self) -> Text {
  if @name.is_blank() { "Unnamed piece" } else { @name.trim() }
}

pub fn Piece.carries(self, layer: Layer) -> Bool { not @without.has(layer.id) }

pub type PieceEdit = name(Text) | quantity(Quantity)

pub data Losses {
  sorting: Loss = 2,
  hard_firing: Loss = 5,
  enamel_firing: Loss = 2,
  inspection: Loss = 1.5,
}

pub type LossKind = sorting | hard_firing | enamel_firing | inspection

pub fn Losses.set(edit self, kind: LossKind, loss: Loss) {
  match kind {
    :sorting => @sorting = loss
    :hard_firing => @hard_firing = loss
    :enamel_firing => @enamel_firing = loss
    :inspection => @inspection = loss
  }
}

pub type Order {
  pub key number: Int,
  pub customer: Text = "",
  pub pattern: Text = "",
  pub due: time.Date? = none,
  pub notes: Text = "",
  pub wishes: List<Wish> = [],
  pub readonly layers: List<Layer> = [],
  pub readonly pieces: List<Piece> = [],
  pub readonly kept_clear: List<Pair> = [],
  pub losses: Losses = Losses {},
  pub is_example: Bool = false,
  pub runs: List<Run> = [],
}
  claim hangs_together(@layers, @pieces)
  claim pairs.all_differ(@kept_clear)
  claim every pair in @kept_clear { pair.fits(@layers) }

pub Order is Json

// An edit finds a layer or a piece by its id, so a repeated id would change the wrong one. A stray
// id would attach itself to the next new layer.
pub fn hangs_together(layers: [Layer], pieces: [Piece]) -> Bool {
  (every later in 0..layers.size {
    every earlier in 0..later { layers[earlier].id != layers[later].id }
  })
    and (every later in 0..pieces.size {
      every earlier in 0..later { pieces[earlier].id != pieces[later].id }
    })
    and (layers.all(layer => layer.beneath.all(id => has_id(layers, id))))
    and (pieces.all(piece => piece.without.all(id => has_id(layers, id))))
}

pub fn Order.new(
  number: Int,
  customer: Str = "",
  pattern: Str = "",
  notes: Str = "",
  wishes: [Wish] = [],
  layers: [Layer] = [],
  pieces: [Piece] = [],
  losses: Losses = Losses {},
  is_example: Bool = false,
) -> Order {
  require hangs_together(layers, pieces)

  Order { number, customer, pattern, notes, wishes, layers, pieces, losses, is_example }
}

pub fn Order.copy_as(self, number: Int) -> Order {
  claim result.number == number and result.layers == @layers and result.pieces == @pieces
  claim result.wishes == @wishes and result.losses == @losses
  claim result.kept_clear == @kept_clear
  claim result.customer == @customer and result.pattern == @pattern
  claim result.due == @due and result.notes == @notes and result.runs == @runs

  Order { ..self, number, is_example: false }
}

// The customer hasn't yet said when a repeat is wanted, and none of it has been made.
pub fn Order.to_repeat(self) -> Order { Order { ..self, due: none, runs: [] } }

pub fn Order.is_sent(self) -> Bool { not @runs.is_empty() }

// A sent order goes on being fired as its first run was.
pub fn Order.dial(self) -> Dial { @runs.first()?.dial else :tens }

// Returns none if the layers can't be fired.
pub fn Order.plan(self) -> List<Firing>? { firings.plan_for(@layers, @dial()) }

// The order as one run makes it. It keeps every layer and run, so it has the same plan.
pub fn Order.as_made_in(self, run: Run) -> Order {
  claim result == Order { ..self, pieces: result.pieces }
  claim every own in result.pieces {
    any piece in @pieces { run.share_of(piece) == own }
  }

  claim every piece in @pieces {
    if run.share_of(piece) is some(own) { result.pieces.has(own) }
  }

  Order { ..self, pieces: @pieces.filter_map(piece => run.share_of(piece)) }
}

pub fn Order.layer_titles(self) -> List<Text> { @layers.map(layer => layer.title()) }

pub fn Order.piece_titles(self) -> List<Text> { @pieces.map(piece => piece.title()) }

pub fn has_id(layers: [Layer], id: Int) -> Bool { layers.any(layer => layer.id == id) }

// A file is refused if it has any other ids, since those might leave no room for the next one.
pub fn Order.has_usable_ids(self) -> Bool {
  @layers.all(layer => u32.of(layer.id) is not none)
    and @pieces.all(piece => u32.of(piece.id) is not none)
}

// Ids count upward, and start again from 1 if a file has had the highest.
fn unused_id(ids: [Int]) -> u32 {
  claim not ids.has(result)

  var id = u32.of((ids.max() else 0) + 1) else 1
  while ids.has(id) { id += 1 }
  id
}

fn set_membership<T: Equal + Copy + Owned>(edit items: List<T>, item: T, is_member: Bool) {
  claim every other: T {
    items.has(other) == if other == item { is_member } else { (old items).has(other) }
  }

  items.retain(other => other != item)
  if is_member { items.push(item) }
}

pub fn Order.set_wish(edit self, wish: Wish, is_wished: Bool) {
  set_membership(edit @wishes, wish, is_wished)
}

// Returns the new layer's id.
pub fn Order.add_layer(edit self, material: Material) -> Int {
  claim is_outcome(:add_layer(material), old self, self)
  claim @layers.last()?.id == result

  id = unused_id(@layers.map(layer => layer.id))
  @layers.push(Layer(id, material))
  id
}

pub fn Order.change_layer(edit self, id: Int, change: LayerEdit) {
  claim is_outcome(:layer(id, change), old self, self)

  at = @layers.find_where(layer => layer.id == id) else return
  @layers[at].change(change)
}

pub fn Order.substitute(edit self, named: [Layer], material: Material) {
  claim is_outcome(:remedy(:substitute(named, material)), old self, self)

  for edit layer in @layers {
    if named.any(it => it.id == layer.id) { layer.set_material(material) }
  }
}

// Whatever covered the layer comes to cover what it covered, so the rest keep their order, unless
// the two are kept clear.
pub fn Order.remove_layer(edit self, id: Int) {
  claim is_outcome(:remove_layer(id), old self, self)

  at = @layers.find_where(layer => layer.id == id) else return
  @kept_clear.retain(pair => not pair.has(id))

  // The steps show that the other layers' pairs are as they were.
  prove pairs.all_differ(@kept_clear)
  prove every one: Int {
    every other: Int {
      if one != id and other != id {
        @kept_clear.has(Pair(one, other)) == requests.are_kept_clear(old self, one, other)
      }
    }
  }

  removed = @layers.remove(at)

  // The steps show that every other id is still there, and that nothing names this one any more.
  spec rest = @layers
  prove every i, layer in rest {
    layer == (old @layers)[if i < at { i } else { i + 1 }]
  }

  @layers = @layers.map(layer => bridged(layer, removed, @kept_clear))
  prove every i, layer in old @layers {
    if i != at {
      @layers[if i < at { i } else { i - 1 }].id == layer.id
    }
  }

  prove every other: Int {
    if other != id and has_id(old @layers, other) { has_id(@layers, other) }
  }

  prove every layer in @layers {
    every lower in layer.beneath { lower != id and has_id(old @layers, lower) }
  }

  @pieces = @pieces.map(piece => Piece { ..piece, without: piece.without.filter(it => it != id) })
  prove every piece in @pieces {
    every lower in piece.without { lower != id and has_id(old @layers, lower) }
  }

  prove every pair in @kept_clear { pair.fits(@layers) }
}

fn bridged(layer: Layer, removed: Layer, kept_clear: [Pair]) -> Layer {
  claim result == Layer { ..layer, beneath: result.beneath }
  claim every id: Int {
    result.beneath.has(id) == covers_once_removed(layer, id, removed, kept_clear)
  }

  if not layer.covers(removed) { return layer }
  inherited = removed.beneath.filter(
    id => id != layer.id and not layer.beneath.has(id) and not kept_clear.has(Pair(layer.id, id))
  )
  Layer { ..layer, beneath: (layer.beneath + inherited).filter(id => id != removed.id) }
}

spec fn covers_once_removed(upper: Layer, lower: Int, removed: Layer, kept_clear: [Pair]) -> Bool {
  is_through_it = upper.beneath.has(removed.id) and removed.beneath.has(lower) and lower != upper.id
  is_inherited = is_through_it and not kept_clear.has(Pair(upper.id, lower))
  lower != removed.id and (upper.beneath.has(lower) or is_inherited)
}

pub fn Order.set_covering(edit self, upper: Int, lower: Int, does_cover: Bool) {
  claim is_outcome(:covering(upper, lower, does_cover), old self, self)

  if not has_id(@layers, lower) { return }
  at = @layers.find_where(layer => layer.id == upper) else return
  if does_cover { @drop_pair(Pair(upper, lower)) }
  set_membership(edit @layers[at].beneath, lower, does_cover)
}

// The covering goes whichever way up it is, since another tab may have turned it over.
pub fn Order.keep_clear(edit self, upper: Layer, lower: Layer) {
  claim is_outcome(:remedy(:keep_clear(upper, lower)), old self, self)

  @set_covering(upper.id, lower.id, false)
  @set_covering(lower.id, upper.id, false)
  pair = Pair(upper.id, lower.id)
  are_two = upper.id != lower.id and has_id(@layers, upper.id) and has_id(@layers, lower.id)
  prove if are_two { pair.fits(@layers) }
  if are_two and not @kept_clear.has(pair) { @kept_clear.push(pair) }
}

pub fn Order.drop_pair(edit self, pair: Pair) { @kept_clear.retain(other => other != pair) }

pub fn Order.add_piece(edit self, name: Str, quantity: Quantity) {
  claim is_outcome(:add_piece(name, quantity), old self, self)

  @pieces.push(Piece { id: unused_id(@pieces.map(piece => piece.id)), name, quantity })
}

pub fn Order.change_piece(edit self, id: Int, change: PieceEdit) {
  claim is_outcome(:piece(id, change), old self, self)

  at = @pieces.find_where(piece => piece.id == id) else return
  match change {
    :name(name) => @pieces[at].name = name
    :quantity(quantity) => @pieces[at].quantity = quantity
  }
}

pub fn Order.remove_piece(edit self, id: Int) { @pieces.retain(piece => piece.id != id) }

pub fn Order.set_carried(edit self, piece_id: Int, layer_id: Int, is_carried: Bool) {
  claim is_outcome(:carrying(piece_id, layer_id, is_carried), old self, self)

  if not has_id(@layers, layer_id) { return }
  at = @pieces.find_where(piece => piece.id == piece_id) else return
  set_membership(edit @pieces[at].without, layer_id, not is_carried)
}

// Whether the customer can be told that this piece is safe in a dishwasher, or in a microwave.
pub fn Order.is_safe_for(self, wish: Wish, piece: Piece) -> Bool {
  claim result == every layer in @layers {
    if piece.carries(layer) { layer.suits(wish) }
  }

  // Nobody is told to put a layer in the dishwasher unless its supplier allows that.
  claim if result and wish == :dishwasher {
    every layer in @layers { layer.is_dishwasher_safe or piece.without.has(layer.id) }
  }

  // Metal sparks in a microwave.
  claim if result and wish == :microwave {
    every layer in @layers { not layer.material.has_metal or piece.without.has(layer.id) }
  }

  not @layers.any(layer => piece.carries(layer) and not layer.suits(wish))
}
