// The field for how many good pieces came out of a stage.
import browser
import ../desk
import ../rules/edits { Edit }
import ../rules/figures
import ../rules/jobs { Stage }
import ../rules/orders { Piece }
import ../rules/runs
import ../rules/wording { count_rule, stage_name }
import ./entered_field { EnteredField, report }

pub view CountField(run: Int, piece: Piece, stage: Stage, count: Int?, ...input) {
  live label = "{piece.title()} out of {stage_name(stage)} in run {run}"

  // Marks this as a count's field, and tells it from the others, for `go_on`.
  live mark = "{run} {piece.id} {stage}"

  // What has happened since the cursor came here. Tab's step is 1, and Shift+Tab's is -1.
  var was_typed_in = false
  var tab_step: Int? = none

  fn enter(typed: Str) {
    good = figures.read<Int>(typed)
    is_read = good is not none or typed.is_blank()
    is_taken = is_read and take_count(:run(run, :count(piece.id, stage, good)))
    report(:count(run, piece.id, stage), if is_taken { none } else { refusal(typed.is_blank()) })
  }

  // This goes by the order as it's now saved, since another tab may have changed its counts.
  fn refusal(was_cleared: Bool) -> Text {
    (lot, at) = runs.find_count(desk.order, run, piece.id, stage)
      else return "{@label} wasn't entered, since that run has been cancelled."
    left = lot.counts.get(at).map(kept => "at {kept}") else "empty"
    "{@label} was left {left}. {count_rule(lot, at, was_cleared)}"
  }

  <EnteredField
    aria-label={@label}
    data-count={@mark}
    inputmode="numeric"
    shown={count.map(good => "{good}") else ""}
    on.enter={enter(value)}
    on.focus={(@was_typed_in, @tab_step) = (false, none)}
    on.beforeinput={@was_typed_in = true}
    on.keydown={
      if event.key == "Tab" {
        @tab_step = if event.shift { -1 } else { 1 }
      }
    }
    on.blur={if @was_typed_in and @tab_step is some(step) { go_on(@mark, step) }}
    ...
  />
}

// Once an order has gone, a refusal speaks of the one in its place, so there's none if that has the
// very count.
fn take_count(asked: Edit) -> Bool {
  outcome = desk.try_change(asked)
  outcome == :saved or (outcome == :order_gone and asked.is_already_in(desk.order))
}

// The browser chooses where Tab goes before the count is taken. But a 0 takes away the rest of its
// row's fields, and correcting one brings them back, so the choice is made again afterward.
action go_on(from: Text, step: Int) {
  restart if running

  await next_draw()
  fields = document.query_selector_all("input[data-count]")
  at = fields.find_where(field => field.get_attribute("data-count") == from) else return
  next = fields.get(at + step) else return
  next.focus()
  next.select()
}
