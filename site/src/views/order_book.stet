// The dialog that lists every order.
import browser
import fields
import icons { Icon }
import time
import uploads { FileButton }
import extra/data_table
import widgets/dialog { Dialog }
import widgets/menus { Menu, MenuItem }
import ../desk
import ../rules/order_files
import ../rules/orders { Order }
import ../rules/review { Review, State }
import ../rules/stacking { bottom_up }
import ./plate { Plate }
import ./sheets

// An order's row in the table.
data Listing {
  number: Int,
  customer: Text,
  pattern: Text,
  pieces: Int,
  due: time.Date?,
  state: State,
}

Listing is fields.Fields

fn Listing.of(order: Order) -> Listing {
  Listing {
    number: order.number,
    customer: if order.customer.is_blank() { "No name yet" } else { order.customer.trim() },
    pattern: order.pattern.trim(),
    pieces: order.pieces.sum(piece => piece.quantity),
    due: order.due,
    state: Review.of(order).state(),
  }
}

pub view OrderBook(on.close) {
  live listings = desk.orders.map(Listing.of)
  live columns = [
    data_table.column("customer", "Customer", cell_class: "wrap", also_shows: ["pattern"]),
    data_table.column("number", "No."),
    data_table.column("pieces", "Pieces"),
    data_table.column("due", "Wanted by"),
    data_table.column("state", "State", searchable: false),
    data_table.actions_column("Actions"),
  ]
  live table =
    data_table.table(@listings, listing => "{listing.number}", @columns, default_sort: "-number")

  fn open(number: Int) {
    desk.open(number)
    sheets.show(:order_form)
    on.close()
  }

  <Dialog class="book" aria-label="Order book" on.close={on.close()}>
    <header>
      <h2>"Order book"</h2>
      <button class="ghost icon" aria-label="Close" on.click={on.close()}>
        <Icon name={icons.x}/>
      </button>
    </header>
    <div class="finding">
      <data_table.Search table={@table} label="Search the orders"/>
      <FileOpener on.read={open(desk.add(value))}/>
    </div>
    <data_table.Table class="orders" table={@table} label="Orders" empty="The book is empty.">
      view cell(listing, field) {
        match field {
          "customer" => <Opener listing={listing} on.click={open(listing.number)}/>
          "number" => "{listing.number}"
          "state" => <span class="badge {listing.state.tone}">{listing.state.label}</span>
          "actions" => <Actions
            number={listing.number}
            on.repeat={open(desk.add(desk.find(listing.number).to_repeat()))}
          />
          else => "{@table.cell_text(listing, field)}"
        }
      }
    </data_table.Table>
    <data_table.Footer table={@table}/>
    <UnreadBooks/>
    <p class="where">
      "The book is kept in this browser only. To keep an order safe, save it to a file."
    </p>
  </Dialog>
}

view Opener(listing: Listing, ...button) {
  order = desk.find(listing.number)

  <button class="plain opener" aria-label="Open order {listing.number}, {listing.customer}" ...>
    <Plate class="thumbnail" layers={bottom_up(order.layers)}/>
    <span><strong>{listing.customer}</strong><small>{listing.pattern}</small></span>
  </button>
}

view Actions(number: Int, on.repeat) {
  <Menu class="ghost icon" aria-label="More for order {number}">
    view label() { <Icon name={icons.ellipsis}/> }
    <MenuItem on.click={on.repeat()}>"Repeat as a new order"</MenuItem>
    <MenuItem on.click={download(desk.find(number))}>"Save to a file"</MenuItem>
    <MenuItem class="danger" on.click={ask_to_delete(number)}>"Delete…"</MenuItem>
  </Menu>
}

fn download(order: Order) {
  Files.download(File([order_files.write(order)], "china-order-{order.number}.json"))
}

// This page can't read them, but someone may be able to get the orders back from their text.
view UnreadBooks() {
  var books = desk.unread_books()

  if not @books.is_empty() {
    <p class="alert warning unread">
      "An earlier order book couldn't be read, so its orders aren't listed, and their numbers may "
      "be used again. "
      <button
        class="link"
        on.click={Files.download(File([@books.join("\n")], "china-order-book-unread.txt"))}
      >
        "Save the unread book to a file"
      </button>
    </p>
  }
}

view FileOpener(on.read: Order) {
  var complaint: Text? = none

  action read(file: File) {
    restart if running

    text = await Files.read_text(file)
    match order_files.read(text else "") {
      some(order) => await on.read(order)
      none => @complaint = "{Files.name(file)} isn't an order that was saved from this page."
    }
  }

  <FileButton accept=".json" multiple={false} on.files={for file in value { read(file) }}>
    <Icon name={icons.folder_open}/>"Open a file"
  </FileButton>
  if @complaint is some(sentence) { <p class="alert danger" role="alert">{sentence}</p> }
}

action ask_to_delete(number: Int) {
  skip if running

  is_sure = await dialog.confirm(
    "Delete order {number}?",
    detail: "This can't be undone.",
    accept: "Delete",
    is_destructive: true,
  )
  if is_sure { desk.delete(number) }
}
