// One layer of decoration, as the clerk describes it.
import ./materials { Celsius, Colour, Material, Motif }

pub data Layer {
  key id: Int,
  name: Text = "",
  material: Material = :enamel,
  colour: Colour = :rose,
  motif: Motif = :blossoms,
  // The letters of a cypher.
  lettering: Text = "",
  // It has to reach `low` to mature, and must never pass `high`, in its own firing or a later one.
  low: Celsius,
  high: Celsius,
  // The ids of the layers that lie directly beneath it.
  beneath: List<Int> = [],
  // Whether another layer may go on top before this one is fired, so that they share a firing.
  takes_cover_unfired: Bool = false,
  is_dishwasher_safe: Bool = false,
}

pub fn Layer.covers(self, other: Layer) -> Bool { @beneath.has(other.id) }
