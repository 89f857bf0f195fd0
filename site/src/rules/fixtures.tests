// Layers and orders for the tests of the rules.
import ./edits { Edit }
import ./examples
import ./layers { Layer, Wish }
import ./materials { Celsius }
import ./orders { Order, Piece }

pub fn layer(id: Int, low: Celsius, high: Celsius, over: List<Int> = []) -> Layer {
  Layer { id, name: "L{id}", low, high, beneath: over }
}

// An order that lacks nothing else.
pub fn order_of(layers: [Layer], wishes: [Wish] = []) -> Order {
  Order(1, customer: "Ann", wishes: wishes, layers: layers, pieces: [
    Piece { id: 1, name: "Plate", quantity: 6 },
  ])
}

// Example 1001, after these edits.
pub fn after(asked: [Edit]) -> Order {
  var order = examples.trentham()
  for one in asked { one.apply(edit order) }
  order
}

// With so few heats and ids, generated layers often tie, overlap and cover each other.
pub type Few = Int where 0 <= it <= 3
pub data Sketch { low: Few, width: Few, over: Few?, also_over: Few?, takes_cover_unfired: Bool }

pub fn sketched(sketches: [Sketch]) -> List<Layer> {
  var layers = List<Layer>()
  for id, sketch in sketches[..min(4, sketches.size)] {
    low = 700 + 50 * sketch.low
    beneath = [sketch.over, sketch.also_over].filter_map(it => it).filter(it => it != id)
    layers.push(Layer {
      ..layer(id, low, low + 50 * sketch.width, over: beneath),
      takes_cover_unfired: sketch.takes_cover_unfired,
    })
  }

  layers
}

// An order can't name a layer that it doesn't have, so those coverings are left out.
pub fn sketched_order(sketches: [Sketch]) -> Order {
  var layers = sketched(sketches)
  count = layers.size
  for edit it in layers { it.beneath.retain(id => id < count) }
  order_of(layers)
}
