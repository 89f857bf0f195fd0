import icons { Icon }
import ../desk
import ./order_book { OrderBook }
import ./sheets { SheetTabs }

pub view TopBar() {
  var is_book_open = false

  // The second half of a double click would leave a blank order behind in the book.
  fn start_order(click_count: Int) {
    if click_count <= 1 { desk.start_order() }
    sheets.show(:order_form)
    Window.focus("customer")
  }

  <header class="top-bar dark">
    <h1>
      <span class="long-title">"China Decoration "</span>
      "Order "
      <span class="serial">"No. {desk.order.number}"</span>
    </h1>
    <nav><SheetTabs/></nav>
    <div class="tools">
      <button
        class="ghost icon"
        aria-label="Undo"
        data-tip="Undo"
        disabled={not desk.can_undo}
        on.click={desk.undo()}
      >
        <Icon name={icons.undo_2}/>
      </button>
      <button
        class="ghost icon"
        aria-label="Redo"
        data-tip="Redo"
        disabled={not desk.can_redo}
        on.click={desk.redo()}
      >
        <Icon name={icons.redo_2}/>
      </button>
      <button class="ghost" aria-label="Order book" on.click={@is_book_open = true}>
        <Icon name={icons.book_open}/><span class="wide-only">"Order book"</span>
      </button>
      <button class="ghost new" aria-label="New order" on.click={start_order(event.click_count)}>
        <Icon name={icons.plus}/><span class="wide-only">"New order"</span>
      </button>
    </div>
  </header>
  if @is_book_open { <OrderBook on.close={@is_book_open = false}/> }
}
