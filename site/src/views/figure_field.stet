// A field for a heat, a quantity or a loss. Stet's own fields refuse a bad one with only "This
// isn't valid.", and leave out the sentence that its type has for it.
import fields { Fields }
import widgets/toasts
import ../desk
import ../rules/figures
import ../rules/orders { LossKind }
import ./unsaved { AskBeforeLeaving }

// Which of an order's figures a field is for. Its label won't do, since that follows a name.
pub type Entry =
  | low(layer: Int)
  | high(layer: Int)
  | quantity(piece: Int)
  | new_piece
  | loss(LossKind)

// The old figure comes back if the new one is refused, so the clerk is told which it is.
pub view FigureField<T: Fields + Shown + Owned + Copy>(
  entry: Entry,
  label: Str,
  figure: T,
  unit: Str = "",
  on.set: T,
  ...input,
) {
  // A figure is only saved when it's entered, since it passes through others as it's typed.
  var is_being_typed = false

  fn enter(typed: Str) {
    @is_being_typed = false
    digits = figures.without_unit(typed, unit)
    on.set(checked_figure<T>(entry, digits, "{label} was left at {figure}.") else return)
  }

  <input
    aria-label={label}
    autocomplete="off"
    value="{figure}"
    on.beforeinput={@is_being_typed = true}
    on.change={enter(value)}
    on.blur={@is_being_typed = false}
    ...
  />
  if @is_being_typed { <AskBeforeLeaving/> }
}

// Reads a figure, or else tells the clerk the `outcome`, and what the field takes.
pub fn checked_figure<T: Fields + Owned + Copy>(entry: Entry, typed: Str, outcome: Str) -> T? {
  figure = figures.read<T>(typed)
  place = (desk.order.number, entry)
  if figure is none {
    complain(place, "{outcome} {figures.rule<T>()}")
  } else {
    complain.stop_for(place)
  }

  figure
}

// It stays until it's dismissed or mended, even if the clerk goes straight on to the papers.
action complain(place: (Int, Entry), sentence: Text) {
  restart if running for place

  _ = await toasts.show_with_button(sentence, "OK", kind: :error, duration: 0s)
}
