// A pottery's order form, which arranges layers of decoration into kiln firings.
import site
import widgets/dialog { ConfirmDialog }
import widgets/toasts { ToastList }
import widgets/tooltips { Tooltips }
import ./desk
import ./rules/books
import ./views/plate { Paints }
import ./views/sheets { OpenSheet }
import ./views/top_bar { TopBar }
import ./views/undo_keys { UndoKeys }
import ./views/unsaved { AskBeforeLeaving, UnsavedWarning }

// The released site works from any folder.
const config = site.Config { base: "./" }

// Undo doesn't bring a deleted order back, so nothing deletes one without asking.
claim before books.Book.remove(_, _) { dialog.confirm returned true }

view Page() {
  <UndoKeys>
    <title>"No. {desk.order.number} · China Decoration Order"</title>
    <Paints/>
    <TopBar/>
    <main>
      if desk.is_book_unreadable {
        <p class="alert warning" role="alert">
          "The saved order book couldn't be read, so these are the examples."
        </p>
      }
      if desk.has_save_failed { <UnsavedWarning/> }
      if not desk.new_piece.name.is_blank() { <AskBeforeLeaving/> }
      <OpenSheet/>
    </main>
    <ConfirmDialog/>
    <ToastList/>
    <Tooltips/>
  </UndoKeys>
}
