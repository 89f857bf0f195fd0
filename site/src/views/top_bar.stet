import icons { Icon }
import ../desk
import ./sheets { SheetTabs }

pub view TopBar() {
  <header class="top-bar dark">
    <h1>"China Decoration Order " <span>"No. {desk.order.number}"</span></h1>
    <nav><SheetTabs/></nav>
    <div class="tools">
      <button
        class="ghost icon"
        aria-label="Undo"
        data-tip="Undo"
        disabled={not desk.can_undo}
        on.click={desk.undo()}
      >
        <Icon name={icons.undo_2}/>
      </button>
      <button
        class="ghost icon"
        aria-label="Redo"
        data-tip="Redo"
        disabled={not desk.can_redo}
        on.click={desk.redo()}
      >
        <Icon name={icons.redo_2}/>
      </button>
    </div>
  </header>
}
