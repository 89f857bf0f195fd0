// The field for what a layer covers. A pick from its list is saved at once, and a typed name when
// the field is left.
import browser
import text_search
import widgets/combobox { MultiSelect, Option }
import ../desk
import ../rules/layers { Layer }
import ../rules/names
import ./entered_field { report }
import ./unsaved { AskBeforeLeaving }

pub view CoversField(layer: Layer, layers: [Layer], ...fieldset) {
  var search = ""

  // A MultiSelect keeps its own text, so it's emptied by being given a new key.
  var times_emptied = 0
  live others = layers.filter(other => other.id != layer.id)
  live offered = @others.filter(other => text_search.contains(other.title(), @search))

  // Asks for just the covering that was picked or dropped, and leaves the others be.
  fn cover(chosen: [Option]) {
    for other in layers {
      is_chosen = chosen.any(option => option.value == as_option(other).value)
      if is_chosen == layer.covers(other) { continue }
      desk.change(:covering(layer.id, other.id, is_chosen))
      if is_chosen { report(:covers(layer.id), none) }
    }
  }

  fn leave() {
    typed = replace(edit @search, "")
    if typed.is_empty() { return }
    @times_emptied += 1
    if not names.as_read(typed).is_empty() { cover_by_name(layer, @others, typed.trim()) }
  }

  // A field that's disabled isn't left in the usual way.
  task leave_when_sent {
    run while desk.is_sent

    leave()
  }

  <fieldset
    disabled={desk.is_sent}
    on.focusout={if not @search.is_empty() and not stays_inside(event) { leave() }}
    ...
  >
    <MultiSelect
      key={@times_emptied}
      aria-label="{layer.title()} covers"
      placeholder={if layer.beneath.is_empty() { "On the bare glaze" } else { "" }}
      chosen={layers.filter(other => layer.covers(other)).map(as_option)}
      options={@offered.map(as_option)}
      no_options="No other layer to cover"
      on.search={@search = value}
      on.change={cover(value)}
    />
  </fieldset>
  if not @search.is_blank() { <AskBeforeLeaving/> }
}

// Whether the focus is only going to another part of the same field, such as a covering's ×.
fn stays_inside(leaving: BasicEvent) -> Bool {
  move = browser.event_of(leaving.handle)?.as<FocusEvent>() else return false
  move.current_target?.as<Node>()?.contains(move.related_target?.as<Node>()) == true
}

// Makes the covering that was typed, or else tells the clerk why not.
fn cover_by_name(upper: Layer, others: [Layer], typed: Str) {
  outcome = "so no covering was added for {upper.title()}."
  at = names.find_only(others.map(other => other.title()), typed) else {
    reason = "“{typed}” isn't the full name of exactly one other layer"
    return report(:covers(upper.id), "{reason}, {outcome}")
  }

  is_saved = desk.try_change(:covering(upper.id, others[at].id, true)) == :saved
  reason = "Another tab changed the order before “{typed}” was entered"
  report(:covers(upper.id), if is_saved { none } else { "{reason}, {outcome}" })
}

fn as_option(layer: Layer) -> Option { Option { value: "{layer.id}", label: layer.title() } }
