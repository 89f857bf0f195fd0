// What a layer is made of and what it looks like.
import icons { Icon }
import ../desk
import ../rules/layers { Layer }
import ../rules/materials { Family, Material, Motif }
import ./plate { Plate }

pub view LayerDetails(layer: Layer, ...fieldset) {
  <fieldset class="panel" disabled={desk.is_sent} ...>
    <div class="naming"><NamingFields layer={layer}/></div>
    <MotifPicker layer={layer}/>
    if layer.material.colours().size > 1 { <ColourPicker layer={layer}/> }
    <div class="ending">
      <div class="stack"><BehaviourFields layer={layer}/></div>
      <button class="ghost danger" on.click={desk.change(:remove_layer(layer.id))}>
        <Icon name={icons.trash_2}/>"Remove this layer"
      </button>
    </div>
  </fieldset>
}

view NamingFields(layer: Layer) {
  <label>
    "Layer's name"
    <input
      id="layer-name-{layer.id}"
      autocomplete="off"
      placeholder={layer.default_title()}
      value={layer.name}
      on.input={desk.change(:layer(layer.id, :name(value)))}
    />
  </label>
  <label>
    "Material"
    <select value={layer.material} on.change={desk.change(:layer(layer.id, :material(value)))}>
      for family in Family.all {
        <optgroup label={family.label}>
          for material in Material.all if material.family == family {
            <option value={material.name}>{material.label}</option>
          }
        </optgroup>
      }
    </select>
  </label>
  if layer.motif == :cypher {
    <label>
      "Letters"
      <input
        autocomplete="off"
        maxlength="8"
        value={layer.lettering}
        on.input={desk.change(:layer(layer.id, :lettering(value)))}
      />
    </label>
  }
}

view MotifPicker(layer: Layer) {
  <fieldset>
    <legend>"Motif: " <b>{layer.motif.label}</b></legend>
    for motif in Motif.all {
      <label class="choice motif">
        <input
          type="radio"
          name="motif"
          aria-label={motif.label}
          data-tip={motif.label}
          checked={motif == layer.motif}
          on.change={desk.change(:layer(layer.id, :motif(motif)))}
        />
        <Plate layers={[Layer { ..layer, motif, colour: :mazarine }]}/>
      </label>
    }
  </fieldset>
}

view ColourPicker(layer: Layer) {
  <fieldset>
    <legend>"Colour: " <b>{layer.colour.label}</b></legend>
    for colour in layer.material.colours() {
      <label class="choice colour" style.background-color={colour.hex}>
        <input
          type="radio"
          name="colour"
          aria-label={colour.label}
          data-tip={colour.label}
          checked={colour == layer.colour}
          on.change={desk.change(:layer(layer.id, :colour(colour)))}
        />
      </label>
    }
  </fieldset>
}

view BehaviourFields(layer: Layer) {
  <label>
    <input
      type="checkbox"
      checked={layer.takes_cover_unfired}
      on.change={desk.change(:layer(layer.id, :takes_cover_unfired(checked)))}
    />
    "Can be covered before it's fired"
  </label>
  <label>
    <input
      type="checkbox"
      checked={layer.is_dishwasher_safe}
      on.change={desk.change(:layer(layer.id, :is_dishwasher_safe(checked)))}
    />
    "The supplier says it's dishwasher safe"
  </label>
}
