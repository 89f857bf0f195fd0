// Reads a heat, a quantity or a loss as the clerk typed it.
import fields { Fields }

data OneFigure<T> { figure: T }

OneFigure<T: Fields> is Fields

fn entered(text: Str) -> Map<Text, Text> {
  var typed = Map<Text, Text>()
  typed["figure"] = text
  typed
}

// A comma may set off thousands, as in 1,020, or be a decimal mark, as in 2,5.
pub fn read<T: Fields + Owned + Copy>(typed: Str) -> T? {
  digits = typed.trim().replace(",", "")
  is_grouped = digits.to_int()?.with_commas() == typed.trim()
  fields.read<OneFigure<T>>(
    entered(if is_grouped { digits } else { typed.replace(",", ".") })
  )?.figure
}

// The clerk may type the unit that's shown beside a field, as in 6%.
pub fn without_unit(typed: Str, unit: Str) -> Text {
  figure = typed.trim().strip_suffix(unit) else return typed
  figure.trim()
}

// Gives the sentence in the type's `where`. No figure may be negative, so -1 draws that out.
pub fn rule<T: Fields + Owned + Copy>() -> Text {
  "{fields.inspect<OneFigure<T>>(entered("-1"))[1].problem else panic("no figure is negative")}"
}
