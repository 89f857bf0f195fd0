// The list of layers, with each one's range and what it covers.
import icons { Icon }
import widgets/menus { Menu, MenuItem }
import ../desk
import ../rules/layers { Layer }
import ../rules/materials { Family, Material }
import ../rules/orders { Order }
import ../rules/wording { degree_range }
import ./covers_field { CoversField }
import ./figure_field { FigureField }
import ./layer_details { LayerDetails }
import ./pair_list { PairList }
import ./plate { Sample }

pub view LayersSection(order: Order) {
  // The id of the layer whose details are showing.
  var opened: Int? = none

  fn add(material: Material) {
    desk.change(:add_layer(material))
    added = desk.order.layers.last() else return
    @opened = added.id
    Window.focus("layer-name-{added.id}")
  }

  <section class="part">
    <header>
      <hgroup>
        <h2>"Decoration"</h2>
        <p>"A layer must reach the bottom of its range, and never pass the top in any firing."</p>
      </hgroup>
      <AddMenu on.pick={add(value)}/>
    </header>
    if order.layers.is_empty() {
      <p class="none-yet">
        "No layers yet. Add a colour, a transfer or some gilding, in any order."
      </p>
    } else {
      <div class="headings" aria-hidden="true">
        <span>"Layer"</span><span>"Firing range"</span><span>"Covers"</span>
      </div>
    }
    <ul class="layers" tabindex="-1" aria-label="Layers">
      for layer in order.layers {
        <LayerRow
          layer={layer}
          layers={order.layers}
          is_open={@opened == layer.id}
          on.toggle={@opened = if @opened == layer.id { none } else { layer.id }}
        />
      }
    </ul>
    <PairList order={order}/>
  </section>
}

view AddMenu(on.pick: Material) {
  <Menu id="add-layer" popup_class="materials" disabled={desk.is_sent}>
    view label() { <Icon name={icons.plus}/>"Add a layer" }
    for family in Family.all {
      <div role="group" aria-label={family.label}>
        <div class="family" aria-hidden="true">{family.label}</div>
        for material in Material.all if material.family == family {
          <MenuItem aria-label={material.label} on.click={on.pick(material)}>
            {material.label}
            <small class="usual-range">{degree_range(material.low, material.high)}</small>
          </MenuItem>
        }
      </div>
    }
  </Menu>
}

view LayerRow(layer: Layer, layers: [Layer], is_open: Bool, on.toggle) {
  title = layer.title()

  <li class="layer" class.open={is_open}>
    <button
      class="plain summary"
      aria-label="Details of {title}"
      aria-expanded={is_open}
      on.click={on.toggle()}
    >
      <Sample class="thumbnail" layer={layer}/>
      <span><strong>{title}</strong><small>{layer.material.label}</small></span>
      <Icon class="chevron" name={icons.chevron_down}/>
    </button>
    <RangeFields layer={layer}/>
    <CoversField class="covers" layer={layer} layers={layers}/>
    if is_open { <LayerDetails class="details" layer={layer}/> }
  </li>
}

view RangeFields(layer: Layer) {
  <div class="heats">
    <FigureField
      inputmode="numeric"
      disabled={desk.is_sent}
      field={:low(layer.id)}
      label="Lowest heat for {layer.title()}"
      aria-invalid={layer.low > layer.high}
      figure={layer.low}
      on.set={desk.change(:layer(layer.id, :low(value)))}
    />
    "–"
    <FigureField
      inputmode="numeric"
      disabled={desk.is_sent}
      field={:high(layer.id)}
      label="Heat limit for {layer.title()}"
      aria-invalid={layer.low > layer.high}
      figure={layer.high}
      on.set={desk.change(:layer(layer.id, :high(value)))}
    />
    "°C"
  </div>
}
