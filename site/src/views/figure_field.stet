// A field for a heat, a quantity or a loss. Stet's own fields refuse a bad one with only "This
// isn't valid.", and leave out the sentence that its type has for it.
import fields { Fields }
import ../rules/figures
import ./entered_field { EnteredField, Field, report }

// The old figure comes back if the new one is refused, so the clerk is told which it is.
pub view FigureField<T: Fields + Shown + Owned + Copy>(
  field: Field,
  label: Str,
  figure: T,
  unit: Str = "",
  on.set: T,
  ...input,
) {
  fn enter(typed: Str) {
    digits = figures.without_unit(typed, unit)
    on.set(checked_figure<T>(field, digits, "{label} was left at {figure}.") else return)
  }

  <EnteredField aria-label={label} shown="{figure}" on.enter={enter(value)} .../>
}

// Reads a figure, or else tells the clerk the `outcome`, and what the field takes.
pub fn checked_figure<T: Fields + Owned + Copy>(field: Field, typed: Str, outcome: Str) -> T? {
  figure = figures.read<T>(typed)
  report(field, if figure is none { "{outcome} {figures.rule<T>()}" } else { none })
  figure
}
