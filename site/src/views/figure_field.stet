// A field for a heat, a quantity, a loss or a count. Stet's own fields refuse a bad one with only
// "This isn't valid.", and leave out the sentence that its type has for it.
import fields { Fields }
import widgets/toasts
import ../desk
import ../rules/figures
import ../rules/jobs { Stage }
import ../rules/orders { LossKind }
import ./undo_keys { is_stray_undo }
import ./unsaved { AskBeforeLeaving }

// Which part of an order a field is for. Its label won't do, since that follows a name.
pub type Field =
  | due
  | low(layer: Int)
  | high(layer: Int)
  | covers(layer: Int)
  | quantity(piece: Int)
  | new_piece
  | loss(LossKind)
  | count(run: Int, piece: Int, stage: Stage)

// The old figure comes back if the new one is refused, so the clerk is told which it is.
pub view FigureField<T: Fields + Shown + Owned + Copy>(
  field: Field,
  label: Str,
  figure: T,
  unit: Str = "",
  on.set: T,
  ...input,
) {
  fn enter(typed: Str) {
    digits = figures.without_unit(typed, unit)
    on.set(checked_figure<T>(field, digits, "{label} was left at {figure}.") else return)
  }

  <EnteredField aria-label={label} shown="{figure}" on.enter={enter(value)} .../>
}

// A figure is only saved when it's entered, since it passes through others as it's typed.
pub view EnteredField(shown: Text, on.enter: Text, ...input) {
  var is_being_typed = false

  <input
    autocomplete="off"
    value={shown}
    on.beforeinput={if not is_stray_undo(event) { @is_being_typed = true }}
    on.change={
      @is_being_typed = false
      on.enter(value)
    }
    on.blur={@is_being_typed = false}
    ...
  />
  if @is_being_typed { <AskBeforeLeaving/> }
}

// Reads a figure, or else tells the clerk the `outcome`, and what the field takes.
pub fn checked_figure<T: Fields + Owned + Copy>(field: Field, typed: Str, outcome: Str) -> T? {
  figure = figures.read<T>(typed)
  report(field, if figure is none { "{outcome} {figures.rule<T>()}" } else { none })
  figure
}

// Says why an entry was refused, or with none, takes that back.
pub fn report(field: Field, refusal: Text?) {
  place = (desk.order.number, field)
  if refusal is some(sentence) { complain(place, sentence) } else { complain.stop_for(place) }
}

// It stays until it's dismissed or mended, even if the clerk goes straight on to the papers.
action complain(place: (Int, Field), sentence: Text) {
  restart if running for place

  _ = await toasts.show_with_button(sentence, "OK", kind: :error, duration: 0s)
}
