// A field for a heat, a quantity or a loss. Stet's own fields refuse a bad one with only "This
// isn't valid.", and leave out the sentence that its type has for it.
import fields { Fields }
import widgets/toasts
import ../rules/figures

// The label of the field whose refusal is showing.
var refused: Text? = none

// The old figure comes back if the new one is refused, so the clerk is told which it is.
pub view FigureField<T: Fields + Shown + Owned + Copy>(label: Str, figure: T, on.set: T, ...input) {
  fn enter(typed: Str) {
    on.set(checked_figure<T>(label, typed, "{label} was left at {figure}.") else return)
  }

  <input aria-label={label} autocomplete="off" value="{figure}" on.change={enter(value)} .../>
}

// Reads a figure, or else tells the clerk the `outcome`, and what the field takes.
pub fn checked_figure<T: Fields + Owned + Copy>(label: Str, typed: Str, outcome: Str) -> T? {
  figure = figures.read<T>(typed)
  if figure is none {
    @refused = label
    complain("{outcome} {figures.rule<T>()}")
  } else if @refused == label {
    complain.stop()
  }

  figure
}

// It stays until it's dismissed or mended, even if the clerk goes straight on to the papers.
action complain(sentence: Text) {
  restart if running

  _ = await toasts.show_with_button(sentence, "OK", kind: :error, duration: 0s)
}
