// A picture of a plate with some layers on it.
import ../rules/layers { Layer }
import ../rules/materials { Colour }
import ./motifs { Artwork }

// The layers are painted in the order given. Those whose ids are in `ruined` look burnt away.
pub view Plate(
  layers: [Layer],
  ruined: [Int] = [],
  label: Str? = none,
  is_dark: Bool = false,
  ...svg,
) {
  <svg
    class="plate"
    viewBox="-101 -101 202 202"
    role="img"
    aria-label={label}
    aria-hidden={label is none}
    ...
  >
    <circle r="99.5" fill="url(#china)" stroke="#cfc8b8" stroke-width=".6"/>
    <circle r="66" fill="url(#well)"/>
    if is_dark { <circle r="99.5" fill="#6d6a63" fill-opacity=".9"/> }
    for layer in layers {
      <g
        data-motif={layer.motif}
        class.ruined={ruined.has(layer.id)}
        fill={paint(layer.colour)}
        stroke={paint(layer.colour)}
        stroke-linecap="round"
      >
        <Artwork layer={layer}/>
      </g>
    }
    <circle r="99.5" fill="url(#glaze)"/>
  </svg>
}

// One layer by itself. A pale one would be lost on white china, so it gets a dark plate.
pub view Sample(layer: Layer, ...Plate) {
  <Plate class="sample" layers={[layer]} is_dark={layer.colour is :ivory | :primrose} .../>
}

fn paint(colour: Colour) -> Literal {
  if colour == :gold { "url(#gilt)" } else { colour.hex }
}

// Every plate refers to these, so the page draws them once.
pub view Paints() {
  <svg class="paints" aria-hidden="true">
    <radialGradient id="china">
      <stop offset=".66" stop-color="#ebe7dc"/>
      <stop offset=".72" stop-color="#fffefb"/>
      <stop offset="1" stop-color="#f7f4ec"/>
    </radialGradient>
    <radialGradient id="well" fx=".56" fy=".58">
      <stop offset=".8" stop-color="#fffefb"/>
      <stop offset="1" stop-color="#e8e3d6"/>
    </radialGradient>
    <linearGradient id="glaze" x2="1" y2="1">
      <stop offset=".12" stop-color="#fff" stop-opacity=".24"/>
      <stop offset=".4" stop-color="#fff" stop-opacity="0"/>
      <stop offset="1" stop-color="#000" stop-opacity=".05"/>
    </linearGradient>
    <linearGradient id="gilt" x2="1" y2="1">
      <stop offset="0" stop-color="#b4862a"/>
      <stop offset=".35" stop-color="#e9cd7a"/>
      <stop offset=".65" stop-color="#b98c2e"/>
      <stop offset="1" stop-color="#d9b659"/>
    </linearGradient>
    <filter id="burnt" color-interpolation-filters="sRGB">
      <feTurbulence type="fractalNoise" baseFrequency=".22" numOctaves="2" result="noise"/>
      <feColorMatrix values="0 0 0 0 .27  0 0 0 0 .19  0 0 0 0 .2  9 0 0 0 -3.7" result="soot"/>
      <feDisplacementMap in="SourceGraphic" in2="noise" scale="4" xChannelSelector="G"/>
      <feComposite in="soot" operator="in"/>
    </filter>
  </svg>
}
