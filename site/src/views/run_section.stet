// One run, with a field for each piece's count at each stage.
import extra/data_table
import ../desk
import ../rules/firings { Firing }
import ../rules/jobs { Stage, stages_for, stages_of }
import ../rules/lots { Lot }
import ../rules/orders { Order, Piece }
import ../rules/runs { Run }
import ../rules/wording { count_heading }
import ./count_field { CountField }
import ./tables { all_rows }

pub view RunSection(number: Int, run: Run, order: Order, plan: [Firing]) {
  is_latest = number == order.runs.size
  can_cancel = runs.can_cancel(order, number)

  <section class="part" aria-label="Run {number}">
    <header>
      <hgroup>
        <h2>"Run {number}"</h2>
        <p>
          "Enter how many good ones came out of each stage, in turn."
          if is_latest and not can_cancel { " A run that has counts can't be cancelled." }
        </p>
      </hgroup>
      if is_latest {
        <button disabled={not can_cancel} on.click={desk.change(:run(number, :cancel))}>
          "Cancel run {number}"
        </button>
      }
    </header>
    <Counts number={number} run={run} pieces={order.pieces} plan={plan}/>
  </section>
}

view Counts(number: Int, run: Run, pieces: [Piece], plan: [Firing]) {
  live stages = stages_of(plan)
  live own = pieces.filter(piece => run.lot_of(piece.id) is not none)
  live columns = [
    data_table.column("name", "Piece", sortable: false, cell_class: "wrap"),
    figure_column("blanks", "Blanks"),
  ] + List.filled_by(@stages.size, at => figure_column("{at}", count_heading(@stages[at])))
  live table = data_table.table(@own, piece => "{piece.id}", @columns, query: all_rows)

  <data_table.Table table={@table} label="Counts in run {number}">
    view cell(piece, field) {
      lot = run.lot_of(piece.id) else return
      match field {
        "name" => "{piece.title()}"
        "blanks" => <strong>{lot.blanks.with_commas()}</strong>
        else => {
          stage = @stages.get(field.to_int() else return) else return
          <StageCount number={number} piece={piece} lot={lot} stage={stage} plan={plan}/>
        }
      }
    }
  </data_table.Table>
}

fn figure_column(field: Str, label: Str) -> data_table.Column {
  data_table.column(field, label, numeric: true, has_data: false)
}

// A stage that has to wait still has a working field, so that Tab goes to it from the one before.
view StageCount(number: Int, piece: Piece, lot: Lot, stage: Stage, plan: [Firing]) {
  match stages_for(piece, plan).find(stage) {
    none => <small>"stays out"</small>
    some(at) if at >= lot.counts.size and lot.is_ended() => <small>"none left"</small>
    some(at) => <CountField
      class="count"
      class.waiting={at > lot.counts.size}
      run={number}
      piece={piece}
      stage={stage}
      count={lot.counts.get(at)}
    />
  }
}
