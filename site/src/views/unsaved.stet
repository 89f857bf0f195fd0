// What the page does about work that isn't in the saved book.
import router

// While this is drawn, the browser asks before the page is closed or reloaded.
pub view AskBeforeLeaving() {
  task ask { await router.ask_before_leaving("Leave without saving?") }
}

// This can't be dismissed, since a tab may go on failing to save until it's reloaded.
pub view UnsavedWarning() {
  <p class="alert danger" role="alert">
    "Your changes aren't being saved, and this tab may be missing changes made in another. "
    "In the order book, save each order that you've changed to a file, and then reload. "
    "If the browser's storage is full, delete some old orders."
  </p>
  <AskBeforeLeaving/>
}
