// The losses that the works expects, and the blanks that they call for.
import ../desk
import ../rules/breakage { Loss }
import ../rules/firings { hard_firing_heat }
import ../rules/jobs { stages_of }
import ../rules/orders { LossKind, Losses }
import ../rules/review { Review }
import ../rules/wording { degrees }
import ./forecast_table { ForecastTable }
import ./figure_field { FigureField }

pub view LossesSection(losses: Losses, review: Review) {
  <section class="part">
    <header>
      <hgroup>
        <h2>"Expected breakage"</h2>
        <p>"Pieces are lost whole, so the loss at each stage is rounded up."</p>
      </hgroup>
    </header>
    <div class="rates">
      <Rate label="Sorting" hint="Flawed blanks" loss={losses.sorting} kind={:sorting}/>
      <Rate
        label="Each hard firing"
        hint="{degrees(hard_firing_heat)} or more"
        loss={losses.hard_firing}
        kind={:hard_firing}
      />
      <Rate
        label="Each enamel firing"
        hint="Under {degrees(hard_firing_heat)}"
        loss={losses.enamel_firing}
        kind={:enamel_firing}
      />
      <Rate
        label="Final inspection"
        hint="With packing"
        loss={losses.inspection}
        kind={:inspection}
      />
    </div>
    if review.plan is some(plan) and not review.batches.is_empty() {
      <ForecastTable stages={stages_of(plan)} batches={review.batches}/>
      if desk.is_sent {
        <p class="muted">
          "That's what these quantities would take from the start. "
          "The Shop sheet has each run's own blanks."
        </p>
      }
    } else {
      <p class="muted">"The blanks are counted once there are pieces, and a way to make them."</p>
    }
  </section>
}

view Rate(label: Str, hint: Str, loss: Loss, kind: LossKind) {
  <label>
    {label}
    <span class="input">
      <FigureField
        field={:loss(kind)}
        label={label}
        inputmode="decimal"
        disabled={desk.is_sent}
        figure={loss}
        unit="%"
        on.set={desk.change(:loss(kind, value))}
      />
      <span>"%"</span>
    </span>
    <small>{hint}</small>
  </label>
}
