// Ctrl+Z and Ctrl+Shift+Z work as the Undo and Redo buttons do, unless a field is being typed in.
// Then they're left to the browser, whose own Undo is kept from going on to any other field.
import browser
import widgets/shortcuts
import ../desk
import ../rules/orders { Order }
import ./top_bar

pub type UndoKey = undo | redo

pub fn undo_key(key: KeyEvent) -> UndoKey? {
  match try shortcuts.keys_of(key) {
    "mod+z" => :undo
    "mod+shift+z" => :redo
    else => none
  }
}

// This has to be the page's outermost element, which hears keys even when nothing has the focus.
pub view UndoKeys(children: view()) {
  // The order as the last keystroke left it. The typing is over once it's entered, the cursor
  // moves, or the order changes in another way.
  var typed_on: Order? = none

  fn press(key: KeyEvent) {
    asked = undo_key(key) else return
    if (key.in_text_field and @typed_on == desk.order) or top_bar.is_book_open { return }
    key.prevent_default()
    @typed_on = none
    match asked {
      :undo => desk.undo()
      :redo => desk.redo()
    }
  }

  <div
    on.keydown={press(event)}
    on.beforeinput={if is_stray_undo(event) { event.prevent_default() }}
    on.input={@typed_on = desk.order}
    on.change={@typed_on = none}
    on.focusin={@typed_on = none}
  >
    children()
  </div>
}

// Whether the browser is about to undo or redo typing in a field that doesn't have the cursor.
pub fn is_stray_undo(edit_event: TextEvent) -> Bool {
  edit_event.input_type.starts_with("history")
    and browser.event_of(edit_event.handle)?.target_element?.matches(":focus") != true
}
