// A pottery's order form, which arranges layers of decoration into kiln firings.
import widgets/dialog { ConfirmDialog }
import widgets/shortcuts { Command }
import widgets/tooltips { Tooltips }
import ./desk
import ./views/plate { Paints }
import ./views/sheets { OpenSheet }
import ./views/top_bar { TopBar }

type Shortcut = undo | redo

view Page() {
  var listener = shortcuts.Listener()
  live commands = [
    Command { id: Shortcut.undo, label: "Undo", keys: "mod+z" },
    Command { id: Shortcut.redo, label: "Redo", keys: "mod+shift+z" },
  ]

  <div
    on.keydown={match @listener.press(event, @commands) {
      some(:undo) => desk.undo()
      some(:redo) => desk.redo()
      none => {}
    }}
  >
    <Paints/>
    <TopBar/>
    <main><OpenSheet/></main>
    <ConfirmDialog/>
    <Tooltips/>
  </div>
}
