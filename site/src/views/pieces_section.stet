// The pieces in the service, and which layers each of them carries.
import icons { Icon }
import text_search
import extra/data_table
import widgets/combobox { Combobox }
import ../desk { NewPiece }
import ../rules/breakage { Quantity }
import ../rules/layers { Layer }
import ../rules/orders { Order, Piece }
import ./figure_field { FigureField, checked_figure }
import ./plate { Sample }
import ./tables { all_rows }

const usual_shapes: List<Text> = [
  "Dinner plate", "Dessert plate", "Side plate", "Soup plate", "Cereal bowl", "Teacup",
  "Coffee can", "Saucer", "Teapot", "Cream jug", "Sugar box", "Oval platter", "Sauce boat",
  "Soup tureen",
]

pub view PiecesSection(order: Order) {
  <section class="part">
    <header>
      <hgroup><h2>"Pieces"</h2><p>"Each piece has every layer, unless you untick it."</p></hgroup>
    </header>
    if not order.pieces.is_empty() {
      <PieceTable pieces={order.pieces} layers={order.layers}/>
    }
    <NewPieceForm/>
  </section>
}

view PieceTable(pieces: List<Piece>, layers: [Layer]) {
  live columns = [
    data_table.column("name", "Piece", sortable: false, width: 170),
    data_table.column("quantity", "Quantity", sortable: false, width: 104),
    data_table.column("layers", "Layers on it", cell_class: "wrap", has_data: false),
    data_table.actions_column("Remove"),
  ]
  live table = data_table.table(pieces, piece => "{piece.id}", @columns, query: all_rows)

  <data_table.Table class="pieces" table={@table} label="Pieces">
    view cell(piece, field) {
      match field {
        "name" => <NameField piece={piece}/>
        "quantity" => <QuantityField piece={piece}/>
        "layers" => <LayerTicks piece={piece} layers={layers}/>
        else => <RemoveButton piece={piece}/>
      }
    }
  </data_table.Table>
}

view NameField(piece: Piece) {
  <input
    class="name"
    aria-label="Name of {piece.title()}"
    autocomplete="off"
    disabled={desk.is_sent}
    value={piece.name}
    on.input={desk.change(:piece(piece.id, :name(value)))}
  />
}

view QuantityField(piece: Piece) {
  <FigureField
    class="quantity"
    field={:quantity(piece.id)}
    label="Quantity of {piece.title()}"
    inputmode="numeric"
    figure={piece.quantity}
    on.set={desk.change(:piece(piece.id, :quantity(value)))}
  />
}

view LayerTicks(piece: Piece, layers: [Layer]) {
  <div class="ticks">
    for layer in layers {
      <label class="tick">
        <input
          type="checkbox"
          aria-label="{layer.title()} on {piece.title()}"
          data-tip={layer.title()}
          disabled={desk.is_sent}
          checked={piece.carries(layer)}
          on.change={desk.change(:carrying(piece.id, layer.id, checked))}
        />
        <Sample class="picture" layer={layer}/>
        <span>{layer.title()}</span>
      </label>
    }
  </div>
}

view RemoveButton(piece: Piece) {
  <button
    class="ghost icon"
    aria-label="Remove {piece.title()}"
    disabled={desk.is_sent}
    on.click={desk.change(:remove_piece(piece.id))}
  >
    <Icon name={icons.trash_2}/>
  </button>
}

view NewPieceForm() {
  live name = desk.new_piece.name
  live quantity = desk.new_piece.quantity

  fn set_name(typed: Str) {
    desk.type_piece(NewPiece { name: typed, quantity: @quantity })
  }

  fn add() {
    wanted = checked_figure<Quantity>(:new_piece, @quantity, "The piece wasn't added.") else return

    // It's refused if another tab has sent the order, and then it stays typed.
    if desk.try_change(:add_piece(@name.trim(), wanted)) == :refused { return }
    set_name("")
    Window.focus("new-piece")
  }

  <form class="new-piece" on.submit={add()}>
    // A name that was typed before the order was sent can still be cleared.
    <fieldset class="shape" disabled={desk.is_sent and @name.is_empty()}>
      <Combobox
        id="new-piece"
        aria-label="New piece"
        placeholder="Shape, such as teapot"
        no_options=""
        text={@name}
        options={usual_shapes.filter(shape => text_search.contains(shape, @name))}
        on.input={set_name(value)}
        on.pick={set_name(value)}
      >
        view row(shape) { {shape} }
      </Combobox>
    </fieldset>
    <input
      class="quantity"
      aria-label="How many"
      inputmode="numeric"
      disabled={desk.is_sent}
      value={@quantity}
      on.input={desk.type_piece(NewPiece { name: @name, quantity: value })}
    />
    <button disabled={desk.is_sent or @name.is_blank()}>
      <Icon name={icons.plus}/>"Add piece"
    </button>
  </form>
}
