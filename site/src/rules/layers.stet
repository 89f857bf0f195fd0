// One layer of decoration, as the clerk describes it.
import ./materials { Celsius, Colour, Material, Motif }

pub data Layer {
  key id: Int,
  name: Text = "",
  material: Material = :enamel,
  colour: Colour = :rose,
  motif: Motif = :blossoms,
  // The letters of a cypher.
  lettering: Text = "",
  // It has to reach `low` to mature, and must never pass `high`, in its own firing or a later one.
  low: Celsius,
  high: Celsius,
  // The ids of the layers that lie directly beneath it.
  beneath: List<Int> = [],
  // Whether another layer may go on top before this one is fired, so that they share a firing.
  takes_cover_unfired: Bool = false,
  is_dishwasher_safe: Bool = false,
}

pub fn Layer.covers(self, other: Layer) -> Bool { @beneath.has(other.id) }

// A layer that hasn't been given a name goes by its looks, as in "Rose blossoms".
pub fn Layer.title(self) -> Text {
  if @name.is_blank() { @default_title() } else { @name.trim() }
}

pub fn Layer.default_title(self) -> Text { "{@colour.label} {@motif.label.lower_ascii()}" }

// Says what the layer is, whatever it's called, as in "Enamel, claret, lettered SC".
pub fn Layer.specification(self) -> Text {
  var text: Text = @material.label
  if @material.colours().size > 1 { text.add(", {@colour.label.lower_ascii()}") }
  if @motif == :cypher and not @lettering.is_blank() { text.add(", lettered {@lettering.trim()}") }
  text
}

// A new material brings its own range, and the colour has to be one that it comes in. It's fired
// before it's covered, until the clerk says otherwise. Choosing the same one again leaves what the
// clerk copied from the supplier's sheet.
pub fn Layer.set_material(edit self, material: Material) {
  if material == @material { return }
  @material = material
  @low = material.low
  @high = material.high
  @takes_cover_unfired = false
  @is_dishwasher_safe = material.is_dishwasher_safe
  if not material.colours().has(@colour) { @colour = material.usual_colour }
}

// A change to one layer, other than to what it covers.
pub type LayerEdit =
  | name(Text)
  | material(Material)
  | colour(Colour)
  | motif(Motif)
  | lettering(Text)
  | low(Celsius)
  | high(Celsius)
  | swap_ends
  | takes_cover_unfired(Bool)
  | is_dishwasher_safe(Bool)

pub fn Layer.change(edit self, change: LayerEdit) {
  match change {
    :name(name) => @name = name
    :material(material) => @set_material(material)
    :colour(colour) => @colour = colour
    :motif(motif) => @motif = motif
    :lettering(letters) => @lettering = letters
    :low(heat) => @low = heat
    :high(heat) => @high = heat
    :swap_ends => (@low, @high) = (@high, @low)
    :takes_cover_unfired(does) => @takes_cover_unfired = does
    :is_dishwasher_safe(is_safe) => @is_dishwasher_safe = is_safe
  }
}

pub fn Layer.new(id: Int, material: Material) -> Layer {
  Layer {
    id,
    material,
    colour: material.usual_colour,
    motif: material.usual_motif,
    low: material.low,
    high: material.high,
    is_dishwasher_safe: material.is_dishwasher_safe,
  }
}

// What a customer may want the china to stand.
pub type Wish = dishwasher | microwave

pub fn Layer.suits(self, wish: Wish) -> Bool {
  match wish {
    :dishwasher => @is_dishwasher_safe
    :microwave => not @material.has_metal
  }
}
