// The list of layers, with each one's range and what it covers.
import browser
import icons { Icon }
import text_search
import widgets/combobox { MultiSelect, Option }
import widgets/menus { Menu, MenuItem }
import ../desk
import ../rules/layers { Layer }
import ../rules/materials { Family, Material }
import ../rules/names
import ../rules/orders { Order }
import ../rules/wording { degree_range }
import ./figure_field { FigureField, report }
import ./layer_details { LayerDetails }
import ./pair_list { PairList }
import ./plate { Sample }
import ./unsaved { AskBeforeLeaving }

pub view LayersSection(order: Order) {
  // The id of the layer whose details are showing.
  var opened: Int? = none

  fn add(material: Material) {
    desk.change(:add_layer(material))
    added = desk.order.layers.last() else return
    @opened = added.id
    Window.focus("layer-name-{added.id}")
  }

  <section class="part">
    <header>
      <hgroup>
        <h2>"Decoration"</h2>
        <p>"A layer must reach the bottom of its range, and never pass the top in any firing."</p>
      </hgroup>
      <AddMenu on.pick={add(value)}/>
    </header>
    if order.layers.is_empty() {
      <p class="none-yet">
        "No layers yet. Add a colour, a transfer or some gilding, in any order."
      </p>
    } else {
      <div class="headings" aria-hidden="true">
        <span>"Layer"</span><span>"Firing range"</span><span>"Covers"</span>
      </div>
    }
    <ul class="layers" tabindex="-1" aria-label="Layers">
      for layer in order.layers {
        <LayerRow
          layer={layer}
          layers={order.layers}
          is_open={@opened == layer.id}
          on.toggle={@opened = if @opened == layer.id { none } else { layer.id }}
        />
      }
    </ul>
    <PairList order={order}/>
  </section>
}

view AddMenu(on.pick: Material) {
  <Menu id="add-layer" popup_class="materials" disabled={desk.is_sent}>
    view label() { <Icon name={icons.plus}/>"Add a layer" }
    for family in Family.all {
      <div role="group" aria-label={family.label}>
        <div class="family" aria-hidden="true">{family.label}</div>
        for material in Material.all if material.family == family {
          <MenuItem aria-label={material.label} on.click={on.pick(material)}>
            {material.label}
            <small class="usual-range">{degree_range(material.low, material.high)}</small>
          </MenuItem>
        }
      </div>
    }
  </Menu>
}

view LayerRow(layer: Layer, layers: [Layer], is_open: Bool, on.toggle) {
  title = layer.title()

  <li class="layer" class.open={is_open}>
    <button
      class="plain summary"
      aria-label="Details of {title}"
      aria-expanded={is_open}
      on.click={on.toggle()}
    >
      <Sample class="thumbnail" layer={layer}/>
      <span><strong>{title}</strong><small>{layer.material.label}</small></span>
      <Icon class="chevron" name={icons.chevron_down}/>
    </button>
    <RangeFields layer={layer}/>
    <CoversField layer={layer} layers={layers}/>
    if is_open { <LayerDetails class="details" layer={layer}/> }
  </li>
}

view RangeFields(layer: Layer) {
  <div class="heats">
    <FigureField
      inputmode="numeric"
      disabled={desk.is_sent}
      field={:low(layer.id)}
      label="Lowest heat for {layer.title()}"
      aria-invalid={layer.low > layer.high}
      figure={layer.low}
      on.set={desk.change(:layer(layer.id, :low(value)))}
    />
    "–"
    <FigureField
      inputmode="numeric"
      disabled={desk.is_sent}
      field={:high(layer.id)}
      label="Heat limit for {layer.title()}"
      aria-invalid={layer.low > layer.high}
      figure={layer.high}
      on.set={desk.change(:layer(layer.id, :high(value)))}
    />
    "°C"
  </div>
}

view CoversField(layer: Layer, layers: [Layer]) {
  var search = ""

  // A MultiSelect keeps its own text, so it's emptied by being given a new key.
  var times_emptied = 0
  live others = layers.filter(other => other.id != layer.id)
  live offered = @others.filter(other => text_search.contains(other.title(), @search))

  // Asks for just the covering that was picked or dropped, and leaves the others be.
  fn cover(chosen: [Option]) {
    for other in layers {
      is_chosen = chosen.any(option => option.value == as_option(other).value)
      if is_chosen == layer.covers(other) { continue }
      desk.change(:covering(layer.id, other.id, is_chosen))
      if is_chosen { report(:covers(layer.id), none) }
    }
  }

  fn leave() {
    typed = replace(edit @search, "")
    if typed.is_empty() { return }
    @times_emptied += 1
    if not names.as_read(typed).is_empty() { cover_by_name(layer, @others, typed.trim()) }
  }

  // A field that's disabled isn't left in the usual way.
  task leave_when_sent {
    run while desk.is_sent

    leave()
  }

  <fieldset
    class="covers"
    disabled={desk.is_sent}
    on.focusout={if not @search.is_empty() and not stays_inside(event) { leave() }}
  >
    <MultiSelect
      key={@times_emptied}
      aria-label="{layer.title()} covers"
      placeholder={if layer.beneath.is_empty() { "On the bare glaze" } else { "" }}
      chosen={layers.filter(other => layer.covers(other)).map(as_option)}
      options={@offered.map(as_option)}
      no_options="No other layer to cover"
      on.search={@search = value}
      on.change={cover(value)}
    />
  </fieldset>
  if not @search.is_blank() { <AskBeforeLeaving/> }
}

// Whether the focus is only going to another part of the same field, such as a covering's ×.
fn stays_inside(leaving: BasicEvent) -> Bool {
  move = browser.event_of(leaving.handle)?.as<FocusEvent>() else return false
  move.current_target?.as<Node>()?.contains(move.related_target?.as<Node>()) == true
}

// Makes the covering that was typed, or else tells the clerk why not.
fn cover_by_name(upper: Layer, others: [Layer], typed: Str) {
  outcome = "so no covering was added for {upper.title()}."
  at = names.find_only(others.map(other => other.title()), typed) else {
    reason = "“{typed}” isn't the full name of exactly one other layer"
    return report(:covers(upper.id), "{reason}, {outcome}")
  }

  (number, lower) = (desk.order.number, others[at])
  desk.change(:covering(upper.id, lower.id, true))
  is_saved = desk.order.number == number
    and desk.order.layers.any(now => now.id == upper.id and now.covers(lower))
  reason = "Another tab changed the order before “{typed}” was entered"
  report(:covers(upper.id), if is_saved { none } else { "{reason}, {outcome}" })
}

fn as_option(layer: Layer) -> Option { Option { value: "{layer.id}", label: layer.title() } }
