// The order that layers lie in on the ware, for listing and drawing them.
import ./firings { Firing }
import ./layers { Layer }
import ./problems

// The layers of these firings, in the order that they go on.
pub fn layers_of(plan: [Firing]) -> List<Layer> { plan.flat_map(firing => firing.layers) }

// The layers in an order to draw them in, even if they can't be fired.
pub fn bottom_up(layers: [Layer]) -> List<Layer> {
  if firings.schedule(layers) is some(plan) { return layers_of(plan) }
  layers.sorted_by(layer => -problems.chains_up_from(layer, layers).size)
}
