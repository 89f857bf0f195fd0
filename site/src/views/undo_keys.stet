// Who gets Ctrl+Z and Ctrl+Shift+Z. `taker_in` is the whole rule.
import browser
import widgets/shortcuts
import ../desk
import ../rules/orders { Order }

// Where a key was pressed. The first two fields pass their keys to `press` themselves.
pub type Place = letterhead | date_being_typed | elsewhere

type Taker = order | browser | field

type UndoKey = undo | redo

// The order as the last keystroke left it. The typing is over once it's entered, the cursor moves,
// or the order changes in another way.
var typed_on: Order? = none

fn taker_in(place: Place, key: KeyEvent) -> Taker {
  match place {
    // It's no part of an order.
    :letterhead => :browser
    // The browser has no Undo for a date's typing.
    :date_being_typed => :field
    :elsewhere if key.in_text_field and @typed_on == desk.order => :browser
    // The order book is a dialog, and hides the order that would change.
    :elsewhere if document.query_selector("dialog[open]") is not none => :browser
    :elsewhere => :order
  }
}

// Gives the key to its taker, if it's one of the two. Returns true if the field is to take back its
// own typing, which it can't redo.
pub fn press(key: KeyEvent, place: Place) -> Bool {
  asked = undo_key(key) else return false

  // Otherwise UndoKeys would hear it again, as pressed elsewhere.
  if place != :elsewhere { key.stop_propagation() }
  taker = taker_in(place, key)
  if taker != :browser { key.prevent_default() }
  if taker == :order {
    @typed_on = none
    if asked == :undo { desk.undo() } else { desk.redo() }
  }

  taker == :field and asked == :undo
}

fn undo_key(key: KeyEvent) -> UndoKey? {
  match try shortcuts.keys_of(key) {
    "mod+z" => :undo
    "mod+shift+z" => :redo
    else => none
  }
}

// This has to be the page's outermost element, which hears keys even when nothing has the focus.
pub view UndoKeys(children: view()) {
  <div
    on.mount={element.on_beforeinput(edit_event => stop_stray_undo(edit_event), capture: true)}
    on.keydown={_ = press(event, :elsewhere)}
    on.input={@typed_on = desk.order}
    on.change={@typed_on = none}
    on.focusin={@typed_on = none}
  >
    children()
  </div>
}

// The browser's own Undo goes back through every field on the page, so it's kept to the one that
// has the cursor. It's stopped on its way down, or the other field would think it was being typed
// in.
fn stop_stray_undo(edit_event: InputEvent) {
  if not edit_event.input_type.starts_with("history") { return }
  if edit_event.target_element?.matches(":focus") == true { return }
  edit_event.prevent_default()
  edit_event.stop_propagation()
}
