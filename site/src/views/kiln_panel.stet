// The side of the form that shows what the order comes to.
import ../rules/firings { Firing }
import ../rules/orders { Order }
import ../rules/review { Review }
import ../rules/stacking { bottom_up, layers_of }
import ./heat_chart { HeatChart }
import ./plate { Plate }
import ./problem_list { ProblemList }

pub view KilnPanel(order: Order, review: Review, ...aside) {
  <aside class="kiln" aria-label="Firing plan" ...>
    match review.plan {
      some(plan) => <FiredPlate plan={plan} review={review}/>
      none => <Spoilt order={order} review={review}/>
    }
    <ProblemList problems={review.problems} order={order}/>
    if review.plan is some(plan) and not plan.is_empty() { <HeatChart plan={plan}/> }
  </aside>
}

view Spoilt(order: Order, review: Review) {
  ruined = review.ruined()

  <div class="showcase">
    <Plate
      class="hero"
      layers={bottom_up(order.layers)}
      ruined={ruined}
      label="The plate as it's ordered"
    />
    <div class="verdict">
      <h2 class="danger">"It can't be fired"</h2>
      <p>
        "No sequence of firings can make this."
        if not ruined.is_empty() { " The plate shows what would burn." }
      </p>
    </div>
  </div>
}

// Shows the finished plate, or how it looks after any one of its firings.
view FiredPlate(plan: [Firing], review: Review) {
  var chosen: Size? = none
  live fired = min(@chosen else plan.size, plan.size)

  <div class="showcase">
    <Plate class="hero" layers={layers_of(plan[..@fired])} label="The plate: {caption(@fired)}"/>
    <div class="verdict">
      <h2>
        if plan.is_empty() { "A blank plate" } else { {plan.size.with_noun("firing", "firings")} }
      </h2>
      <p role="status"><Totals review={review}/></p>
      <div class="stages" role="group" aria-label="Show the plate">
        for done in 0..=plan.size if plan.size > 0 {
          <button
            class="plain"
            aria-label={caption(done)}
            aria-pressed={done == @fired}
            on.click={@chosen = if done == plan.size { none } else { done }}
          >
            <Plate layers={layers_of(plan[..done])}/>
            if done == 0 { "Blank" } else { "{done}" }
          </button>
        }
      </div>
    </div>
  </div>
}

fn caption(fired: Int) -> Text {
  if fired == 0 { "Blank" } else { "After firing {fired}" }
}

view Totals(review: Review) {
  if review.batches.is_empty() { return }

  blanks = review.batches.sum(batch => batch.blanks())
  ordered = review.batches.sum(batch => batch.piece.quantity)

  "Start with " <strong>{blanks.with_noun("blank", "blanks")}</strong>
  " to deliver {ordered.with_noun("piece", "pieces")}."
}
