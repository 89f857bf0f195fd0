// The field for "Wanted by". A typed date is only saved when it's entered, since it passes through
// others as it's typed. One from the browser's calendar is saved at once.
import browser
import locale
import time
import ../desk
import ./entered_field { report }
import ./undo_keys
import ./unsaved { AskBeforeLeaving }

// The browser takes 28 for the year 28.
const first_full_year = 1000

const date_rule = "Enter a day that's in the calendar, with all four figures of its year."

pub view DateField(due: time.Date?) {
  var is_being_typed = false

  fn press(key: KeyEvent) {
    if changes_a_part(key) { @is_being_typed = true }
    if not @is_being_typed { return }
    if key.key == "Enter" { finish(field_of(key.handle)) }
    if undo_keys.press(key, :date_being_typed) { show_saved(field_of(key.handle)) }
  }

  // A change is also reported once a refused date has been cleared away, and that isn't a pick.
  fn take_pick(field: HTMLInputElement) {
    if not @is_being_typed and field.value != as_value(due) { enter(field) }
  }

  fn finish(field: HTMLInputElement) {
    if @is_being_typed { enter(field) }
    show_saved(field)
    desk.finish_date()
  }

  // This also clears a date that's only partly there, which the browser counts as empty.
  fn show_saved(field: HTMLInputElement) {
    @is_being_typed = false
    field.value = as_value(desk.order.due)
  }

  <label on.change={take_pick(field_of(event.handle))}>
    "Wanted by"
    <input
      type="date"
      value={as_value(due)}
      on.keydown={press(event)}
      on.blur={finish(field_of(event.handle))}
    />
  </label>
  if @is_being_typed { <AskBeforeLeaving/> }
}

// Saves what's in the field, or else tells the clerk why not.
fn enter(field: HTMLInputElement) {
  date = time.Date.parse(field.value)
  is_emptied = field.value.is_empty() and not field.validity.bad_input
  if not is_emptied and (date?.year else 0) < first_full_year {
    left = desk.order.due.map(kept => "at {locale.date(kept, :long)}") else "empty"
    return report(:due, "Wanted by was left {left}. {date_rule}")
  }

  is_saved = desk.try_date(date) == :saved
  gone = "Wanted by wasn't changed, since that order has been deleted."
  report(:due, if is_saved { none } else { gone })
}

fn changes_a_part(key: KeyEvent) -> Bool {
  is_character = key.key.char_count() == 1 and key.key != " "
  not (key.ctrl or key.meta or key.alt)
    and (is_character or key.key is "Backspace" | "Delete" | "ArrowUp" | "ArrowDown")
}

fn field_of(event: EventHandle) -> HTMLInputElement {
  browser.event_of(event)?.target?.as<HTMLInputElement>() else panic("the event is the field's")
}

fn as_value(date: time.Date?) -> Text { date.map(day => "{day}") else "" }
