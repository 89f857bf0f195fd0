// The field for how many good pieces came out of a stage.
import ../desk
import ../rules/explanations { count_rule }
import ../rules/figures
import ../rules/jobs { Stage }
import ../rules/orders { Piece }
import ../rules/runs
import ./figure_field { EnteredField, report }

pub view CountField(run: Int, piece: Piece, stage: Stage, count: Int?, ...input) {
  live label = "{piece.title()} out of {stage_name(stage)} in run {run}"

  fn enter(typed: Str) {
    good = figures.read<Int>(typed)
    is_read = good is not none or typed.is_blank()
    if is_read { desk.change(:run(run, :count(piece.id, stage, good))) }

    // This goes by the order as it's now saved, since another tab may have changed its counts.
    report(:count(run, piece.id, stage), match runs.find_count(desk.order, run, piece.id, stage) {
      some((lot, at)) if is_read and lot.counts.get(at) == good => none
      some((lot, at)) => {
        left = lot.counts.get(at).map(kept => "at {kept}") else "empty"
        "{@label} was left {left}. {count_rule(lot, at, typed.is_blank())}"
      }
      none => "{@label} wasn't entered, since that run has been cancelled."
    })
  }

  <EnteredField
    aria-label={@label}
    inputmode="numeric"
    shown={count.map(good => "{good}") else ""}
    on.enter={enter(value)}
    ...
  />
}

fn stage_name(stage: Stage) -> Text {
  match stage {
    :sorting => "sorting"
    :firing(at) => "firing {at + 1}"
    :inspection => "inspection"
  }
}
