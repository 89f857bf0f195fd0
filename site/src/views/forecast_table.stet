// The forecast, which follows each piece from its blanks to its delivery, loss by loss.
import ../rules/jobs { Batch, Stage }
import ../rules/wording { forecast_heading }
import ./tables { Cell, Heading, TextTable }

// A table that's any wider would lose columns on paper, so a long route goes on in another.
const most_stages_across = 6

pub view ForecastTable(stages: [Stage], batches: [Batch]) {
  for part in 0..stages.size.ceil_div(most_stages_across) {
    from = part * most_stages_across
    across = stages[from..min(from + most_stages_across, stages.size)]
    <TextTable
      class="forecast"
      label="Pieces left after each stage"
      headings={headings(across)}
      rows={batches.map(batch => row(batch, across))}
    />
  }
}

fn headings(stages: [Stage]) -> List<Heading> {
  var all: List<Heading> = [
    Heading { label: "Piece" },
    Heading { label: "Blanks", is_figure: true },
  ]
  for stage in stages {
    all.push(Heading { label: forecast_heading(stage), is_figure: true })
  }

  all
}

fn row(batch: Batch, stages: [Stage]) -> List<Cell> {
  start: List<Cell> = [
    Cell { text: batch.piece.title() },
    Cell { text: batch.blanks().with_commas(), is_strong: true },
  ]
  start + stages.map(stage => cell(batch, stage))
}

fn cell(batch: Batch, stage: Stage) -> Cell {
  (going_in, coming_out) = batch.passage(stage) else return Cell { text: "", note: "stays out" }
  Cell { text: coming_out.with_commas(), note: "(−{(going_in - coming_out).with_commas()})" }
}
