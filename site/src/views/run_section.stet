// One run, with its pieces' blanks.
import ../desk
import ../rules/lots { Lot }
import ../rules/orders { Order, Piece }
import ../rules/runs { Run }
import ./tables { Cell, Heading, TextTable }

pub view RunSection(number: Int, run: Run, order: Order) {
  <section class="part" aria-label="Run {number}">
    <header>
      <hgroup><h2>"Run {number}"</h2></hgroup>
      if number == order.runs.size {
        <button
          disabled={not runs.can_cancel(order, number)}
          on.click={desk.change(:run(number, :cancel))}
        >
          "Cancel run {number}"
        </button>
      }
    </header>
    <TextTable
      label="Counts in run {number}"
      headings={[Heading { label: "Piece" }, Heading { label: "Blanks", is_figure: true }]}
      rows={order.pieces.filter_map(piece => run.lot_of(piece.id).map(lot => row(piece, lot)))}
    />
  </section>
}

fn row(piece: Piece, lot: Lot) -> List<Cell> {
  [Cell { text: piece.title() }, Cell { text: lot.blanks.with_commas(), is_strong: true }]
}
