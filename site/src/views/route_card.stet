// The card that travels through the decorating shop with the ware.
import widgets/tabs { Panel, Tabs }
import ../desk
import ../rules/cards { in_use }
import ../rules/firings { Firing }
import ../rules/jobs { Job, Stage }
import ../rules/layers { Layer }
import ../rules/orders { Order }
import ../rules/pairs
import ../rules/stacking { layers_of }
import ../rules/wording { degrees, listed, titles }
import ./forecast_table { ForecastTable }
import ./paper { Facts, Paper }
import ./plate { Plate }

// Each run has its own card. Until there's one, the card is the one that run 1 would have.
pub view RouteCards(order: Order) {
  var chosen: Int? = none
  live number = min(@chosen else order.runs.size, order.runs.size)

  if order.runs.get(@number - 1) is some(run) {
    <div class="runs">
      <Tabs
        id="runs"
        aria-label="Runs"
        items={List.filled_by(order.runs.size, at => at + 1)}
        selected={@number}
        on.select={@chosen = value}
      >
        view label(each_number) { "Run {each_number}" }
      </Tabs>
    </div>
    <Panel id="runs">
      <Paper name="route card" issued={cards.job_for(run, order)}>
        view content(job) { <RouteCard job={job} run={@number}/> }
      </Paper>
    </Panel>
  } else {
    <Paper name="route card" issued={desk.review.job}>
      view content(job) { <RouteCard job={job} run={none}/> }
    </Paper>
  }
}

view RouteCard(job: Job, run: Int?) {
  stages = cards.stages(job)

  <header>
    <h2>"Route card No. {job.order.number}{run.map(number => ", run {number}") else ""}"</h2>
    <p>{desk.works}</p>
  </header>
  <Facts order={job.order}/>
  if not job.order.notes.is_blank() { <p class="notes">{job.order.notes.trim()}</p> }
  <ol class="route">
    for stage in stages key stage { <Step job={job} stage={stage}/> }
  </ol>
  <section class="tally">
    <h3>"The fewest that must come through each stage"</h3>
    <ForecastTable stages={stages} batches={job.batches}/>
  </section>
}

view Step(job: Job, stage: Stage) {
  fired = match stage {
    :sorting => 0
    :firing(at) => at + 1
    :inspection => job.plan.size
  }

  <li class="step">
    <Plate class="so-far" layers={in_use(layers_of(job.plan[..fired]), job)}/>
    <div class="work">
      match stage {
        :sorting => {
          <h3>"Draw and sort the blanks"</h3>
          <p>
            {
              job.batches
                .map(batch => "{batch.piece.title()} × {batch.blanks().with_commas()}")
                .join(", ")
            }
          </p>
        }
        :firing(at) => <FiringWork job={job} at={at} firing={job.plan[at]}/>
        :inspection => {
          <h3>"Inspect and pack"</h3>
          <p>
            {job.order.pieces
              .map(piece => "{piece.title()} × {piece.quantity.with_commas()}")
              .join(", ")}
          </p>
        }
      }
    </div>
    <SignOff job={job} stage={stage}/>
    <CountBoxes job={job} stage={stage}/>
  </li>
}

view FiringWork(job: Job, at: Size, firing: Firing) {
  staying_out = job.batches.filter(batch => batch.passage(:firing(at)) is none)

  <h3>"Firing {at + 1} at {degrees(firing.heat())}"</h3>
  <ol class="coats">
    for layer in in_use(firing.layers, job) {
      <li><strong>{layer.title()}</strong> ". {instruction(layer, firing, job)}"</li>
    }
  </ol>
  <p class="window">
    "The kiln must reach {degrees(firing.coolest)}, and never pass {degrees(firing.hottest)}."
    if wording.caution(firing) is some(caution) { " " <strong>{caution}</strong> }
  </p>
  if not staying_out.is_empty() {
    <p class="out">
      "Keep out of this firing: {listed(staying_out.map(batch => batch.piece.title()))}."
    </p>
  }
}

fn instruction(layer: Layer, firing: Firing, job: Job) -> Text {
  beneath = in_use(job.order.layers.filter(other => layer.covers(other)), job)
  fired = beneath.filter(other => not firing.layers.has(other))
  unfired = firing.layers.filter(other => beneath.has(other))
  avoided = pairs.to_avoid(layer, job.order)
  left_off = job.order.pieces.filter(piece => not piece.carries(layer))

  var text = "{layer.specification()}."
  if not fired.is_empty() { text.add(" Over {titles(fired)}.") }
  if not unfired.is_empty() { text.add(" Over {titles(unfired)}, still unfired.") }
  if not avoided.is_empty() { text.add(" Keep clear of {titles(avoided)}.") }
  if not left_off.is_empty() {
    text.add(" Not on {listed(left_off.map(piece => piece.title()))}.")
  }

  text
}

view SignOff(job: Job, stage: Stage) {
  passages = job.batches.filter_map(batch => batch.passage(stage))
  going_in = passages.sum(passage => passage.0)
  coming_out = passages.sum(passage => passage.1)

  <div class="sign-off">
    <p class="passage">"{going_in.with_commas()} in, {coming_out.with_commas()} out"</p>
    <p class="allowance">"Allows {stage.loss(job.plan, job.order.losses)}% loss"</p>
    <p class="blank">"Initials"</p>
  </div>
}

// Room for the shop to write how many of each piece came out of the stage.
view CountBoxes(job: Job, stage: Stage) {
  <figure class="good-out">
    <figcaption>"Good pieces out"</figcaption>
    <ul class="boxes">
      for batch in job.batches key batch.piece.id {
        if batch.passage(stage) is not none { <li class="blank">{batch.piece.title()}</li> }
      }
    </ul>
  </figure>
}
