// Follows each piece from its blanks to its delivery, loss by loss.
import ../rules/firings { Firing }
import ../rules/jobs { Batch, Stage, stages_of }
import ./tables { Cell, Heading, TextTable }

pub view CountTable(plan: [Firing], batches: [Batch]) {
  stages = stages_of(plan)
  headings: List<Heading> = [
    Heading { label: "Piece" },
    Heading { label: "Blanks", is_figure: true },
  ]
  rows = batches.map(batch => row(batch, stages))

  <TextTable
    class="counts"
    label="Pieces left after each stage"
    headings={headings + stages.map(stage => Heading { label: heading(stage), is_figure: true })}
    rows={rows}
  />
}

fn heading(stage: Stage) -> Text {
  match stage {
    :sorting => "Sorted"
    :firing(at) => "Firing {at + 1}"
    :inspection => "Delivered"
  }
}

fn row(batch: Batch, stages: [Stage]) -> List<Cell> {
  start: List<Cell> = [
    Cell { text: batch.piece.title() },
    Cell { text: batch.blanks().with_commas(), is_strong: true },
  ]
  start + stages.map(stage => cell(batch, stage))
}

fn cell(batch: Batch, stage: Stage) -> Cell {
  (going_in, coming_out) = batch.passage(stage) else return Cell { text: "", note: "stays out" }
  Cell { text: coming_out.with_commas(), note: "(−{(going_in - coming_out).with_commas()})" }
}
