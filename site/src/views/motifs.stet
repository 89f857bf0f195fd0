// The artwork for each motif, on a plate whose radius is 100. Its rim runs from 68 to 97. The
// shapes take their paint from the group that they're drawn in.
import ../rules/layers { Layer }
import ./paths { around, disc, mirrored, placed }

pub view Artwork(layer: Layer) {
  match layer.motif {
    :rim_ground => <circle r="83" fill="none" stroke-width="28"/>
    :well_ground => <circle r="62" stroke="none"/>
    :panels => <path d={@panels} stroke="none"/>
    :trellis => <path d={@trellis} fill="none"/>
    :garland => <Drawn figure={@garland}/>
    :blossoms => <Roses roses={@blossoms} line={0.25}/>
    :scrolls => <Drawn figure={@scrolls} class="fine"/>
    :beads => <Beads radius={64} size={3.4} count={60}/>
    :foliage => <Drawn figure={@foliage} fill-opacity=".8"/>
    :flowers => <Roses roses={@flowers} line={0.6}/>
    :cypher => <Cypher letters={layer.lettering.trim()}/>
    :lines => {
      <circle class="fine" r="97.6" fill="none" stroke-width="3.2"/>
      <circle class="fine" r="68.6" fill="none" stroke-width="1.8"/>
    }
  }
}

live panels = around(
  6,
  "M 0,-93.5 C 6,-95 11,-93.5 14,-90 C 20,-90 23,-85 22,-80 C 22,-74 16,-71 11,-73 "
    + "C 8,-71.5 4,-72 0,-73 C -4,-72 -8,-71.5 -11,-73 C -16,-71 -22,-74 -22,-80 "
    + "C -23,-85 -20,-90 -14,-90 C -11,-93.5 -6,-95 0,-93.5 Z",
)

live trellis = around(48, mirrored("M -9.1,-69.4 L 12.4,-94.2"))

// Stems are drawn as lines, and leaves are filled.
data Figure { stems: Text, leaves: Text }

view Drawn(figure: Figure, ...g) {
  <g ...>
    <path d={figure.stems} fill="none" stroke-width="1.1"/>
    <path d={figure.leaves} stroke="none"/>
  </g>
}

live garland = Figure {
  stems: around(24, "M -11,-82 Q 0,-84 11,-82"),
  leaves: around(
    24,
    "M -8,-82.5 Q -5,-92 7,-91 Q 2,-83 -8,-82.5 Z M -1,-82.5 Q 2,-73 13,-74 Q 9,-82 -1,-82.5 Z "
      + placed(disc, scale: 1.3, x: 10.0, y: -87.0),
  ),
}

const curl = "M 0,-72 C 2,-80 6,-91 13,-90 C 19,-89 18,-81 13.5,-82 C 11,-82.5 11.5,-86 13.5,-85.5 "
  + "M 1,-73 C 5,-78 12,-79 14,-75 C 15,-72 11,-70.5 10,-73"

// The scrolls fall between the panels.
live scrolls = Figure {
  stems: around(6, mirrored(curl), turn: 30.0),
  leaves: around(
    6,
    "M 0,-94.5 Q 4.5,-88 0,-81 Q -4.5,-88 0,-94.5 Z " + mirrored(placed(disc, x: 19.5, y: -91.0)),
    turn: 30.0,
  ),
}

live foliage = Figure {
  stems: fanned("M 0,0 Q -2,-20 1,-36"),
  leaves: fanned(
    "M 1,-34 Q -6,-43 3,-52 Q 9,-42 1,-34 Z M 0,-27 Q -11,-27 -13,-38 Q -2,-38 0,-27 Z "
      + "M 0,-25 Q 10,-25 14,-35 Q 3,-37 0,-25 Z"
  ),
}

// Uneven turns and lengths make a spray look painted by hand.
fn fanned(sprig: Str) -> Text {
  [(-62.0, 1.0), (-8.0, 0.9), (38.0, 1.05), (100.0, 0.95), (160.0, 1.0), (205.0, 0.8), (250.0, 1.0)]
    .map(((turn, scale)) => placed(sprig, scale: scale, turn: turn))
    .join(" ")
}

data Rose { petals: Text, inner_petals: Text, heart: Text }

// Makes a group of roses, by arranging each part of one rose in the same way.
fn roses(arrange: fn(Str) -> Text) -> Rose {
  Rose {
    petals: arrange(around(6, "M 0,0 C -13,-7 -8,-17 0,-15.5 C 8,-17 13,-7 0,0 Z")),
    inner_petals: arrange(around(5, "M 0,0 C -9,-4 -6,-11 0,-10 C 6,-11 9,-4 0,0 Z", turn: 25.0)),
    heart: arrange(placed(disc, scale: 4.0)),
  }
}

live blossoms = roses(part => {
  bud = placed(part, scale: 0.26, x: 12.5, y: -81.5)
  around(6, "{placed(part, scale: 0.42, y: -83.0)} {mirrored(bud)}")
})

live flowers = roses(
  part => [
    placed(part, scale: 1.15, x: -8.0, y: 4.0),
    placed(part, scale: 0.8, turn: 20.0, x: 17.0, y: -13.0),
    placed(part, scale: 0.6, turn: 40.0, x: 17.0, y: 17.0),
    placed(part, scale: 0.4, x: -12.0, y: -23.0),
  ].join(" ")
)

view Roses(roses: Rose, line: F64) {
  <g stroke="#fff" stroke-opacity=".55" stroke-width={line}>
    <path d={roses.petals}/>
    <path d={roses.inner_petals} stroke="none"/>
    <path d={roses.inner_petals} fill="#000" fill-opacity=".14"/>
    <path d={roses.heart} stroke="none"/>
    <path d={roses.heart} fill="#000" fill-opacity=".32"/>
  </g>
}

// A dash of no length, with round ends, is a dot.
view Beads(radius: Int, size: F64, count: Int) {
  <circle r={radius} fill="none" stroke-width={size} pathLength={count} stroke-dasharray="0 1"/>
}

view Cypher(letters: Str) {
  shown = if letters.is_empty() { "AB" } else { letters }
  size = min(38, 70 / shown.char_count())

  <circle r="32" fill="none" stroke-width=".8"/>
  <Beads radius={36} size={1.8} count={36}/>
  <text class="cypher" font-size={size} text-anchor="middle" dy=".34em" stroke="none">{shown}</text>
}
