// Charts of firing ranges, along a scale of heat.
import ../rules/firings { Firing }
import ../rules/layers { Layer }
import ../rules/problems { top_of }
import ../rules/stacking { layers_of }
import ../rules/wording { degree_range, degrees }

data Scale { from: Int, to: Int }

// The scale has a margin at each end, so it's never empty.
fn Scale.fitting(layers: [Layer]) -> Scale {
  heats: List<Int> = layers.flat_map(layer => [layer.low, layer.high])
  Scale { from: (heats.min() else 700) - 20, to: (heats.max() else 900) + 20 }
}

// Gives a percentage of the scale's length.
fn Scale.share(self, degrees_apart: Int) -> F64 { F64(degrees_apart * 1000 / (@to - @from)) / 10.0 }

fn Scale.position(self, heat: Int) -> F64 { @share(heat - @from) }

fn Scale.ticks(self) -> List<Int> {
  step = if @to - @from > 600 { 200 } else if @to - @from > 250 { 100 } else { 50 }
  var ticks = List<Int>()
  for multiple in @from.ceil_div(step)..=@to / step { ticks.push(multiple * step) }
  ticks
}

// Each firing's line is drawn through its own layers and all the earlier ones, since they endure it
// too. So a reader can see that no line lies beyond the hot end of a bar.
pub view HeatChart(plan: [Firing]) {
  scale = Scale.fitting(layers_of(plan))

  <div class="chart">
    <Axis scale={scale}/>
    for at, firing in plan key at {
      <section class="firing" aria-label="Firing {at + 1}">
        <header>
          <h3>"Firing {at + 1} at " <strong>{degrees(firing.heat())}</strong></h3>
          <small>{wording.why_separate(plan, at) else ""}</small>
        </header>
        if wording.caution(firing) is some(caution) { <p class="caution">{caution}</p> }
        <div class="ranges">
          for layer in firing.layers { <Range layer={layer} scale={scale}/> }
          <div class="overlay">
            for ahead, endured in plan[at..] key ahead {
              <i
                class="heat"
                class.later={ahead > 0}
                style.left="{scale.position(endured.heat())}%"
              ></i>
            }
          </div>
        </div>
      </section>
    }
    <p class="legend">
      <span><i class="heat"></i>"Its own firing"</span>
      <span><i class="heat later"></i>"A later firing that it must also stand"</span>
    </p>
  </div>
}

// Shows the gap between what the lowest layer of a chain can stand and what the top one needs.
pub view ClashChart(chain: [Layer]) {
  scale = Scale.fitting(chain)
  limit = chain[0].high
  excess = top_of(chain).low - limit

  <div class="chart clash">
    <div class="ranges">
      for layer in chain.reversed() { <Range layer={layer} scale={scale}/> }
      <div class="overlay">
        <span
          class="gap"
          style.left="{scale.position(limit)}%"
          style.width="{scale.share(excess)}%"
        >
          <b>"{degrees(excess)} too hot"</b>
        </span>
      </div>
    </div>
  </div>
}

view Axis(scale: Scale) {
  <div class="range axis" aria-hidden="true">
    <span></span>
    <span class="track">
      for tick in scale.ticks() { <span style.left="{scale.position(tick)}%">"{tick}°"</span> }
    </span>
  </div>
}

view Range(layer: Layer, scale: Scale) {
  <div class="range">
    <span class="name">{layer.title()}</span>
    <span class="track">
      <i
        class="bar"
        style.left="{scale.position(layer.low)}%"
        style.width="{scale.share(layer.high - layer.low)}%"
        style.background-color={layer.colour.hex}
      ></i>
    </span>
    <span class="figures">{degree_range(layer.low, layer.high)}</span>
  </div>
}
