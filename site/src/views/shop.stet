// The sheet that follows an order through the shop.
import ../desk
import ../rules/orders { Order }
import ../rules/review { Review }
import ../rules/standings { Standing }
import ./paper { NotAdded }
import ./problem_list { ProblemList }
import ./run_section { RunSection }
import ./tables { Cell, Heading, TextTable }

pub view Shop(order: Order, review: Review) {
  <NotAdded/>
  <div class="shop" tabindex="-1">
    if order.is_sent() {
      <Outlook order={order} review={review}/>
    } else {
      <Sending order={order} review={review}/>
    }
    if review.plan is some(plan) {
      for at, run in order.runs key at {
        <RunSection number={at + 1} run={run} order={order} plan={plan}/>
      }
    }
  </div>
}

view Sending(order: Order, review: Review) {
  <section class="part">
    <header>
      <hgroup>
        <h2>"Not yet in the shop"</h2>
        <p>
          "Sending starts run 1, with the route card's blanks. "
          "After that, only the customer, pattern name, date, notes and quantities can be changed."
        </p>
      </hgroup>
      <button class="primary" disabled={review.job is none} on.click={desk.change(:run(1, :start))}>
        "Send to the shop"
      </button>
    </header>
    <Hindrances order={order} review={review}/>
  </section>
}

view Outlook(order: Order, review: Review) {
  next = order.runs.size + 1
  state = review.state()

  <section class="part">
    <header>
      <hgroup>
        <h2>"What to expect " <span class="badge {state.tone}">{state.label}</span></h2>
        <p>"Each run's last count, less the stated loss of each stage still to come."</p>
      </hgroup>
      <button
        class="primary"
        key={next}
        disabled={review.job is none or not review.is_short()}
        on.click={desk.change(:run(next, :start))}
      >
        "Start a make-up run"
      </button>
    </header>
    <Hindrances order={order} review={review}/>
    <TextTable
      class="standings"
      label="What to expect"
      headings={headings}
      rows={review.standings.map(row)}
    />
  </section>
}

view Hindrances(order: Order, review: Review) {
  if review.problems.is_empty() { return }

  <p class="held-up">"No run can be started while the order has a problem."</p>
  <ProblemList problems={review.problems} order={order}/>
}

const headings: List<Heading> = [
  Heading { label: "Piece" },
  Heading { label: "Ordered", is_figure: true },
  Heading { label: "Expected", is_figure: true },
  Heading { label: "Packed", is_figure: true },
  Heading { label: "Short", is_figure: true },
  Heading { label: "Spare", is_figure: true },
]

fn row(standing: Standing) -> List<Cell> {
  [
    Cell { text: standing.piece.title() },
    Cell { text: standing.piece.quantity.with_commas() },
    Cell { text: standing.expected.with_commas() },
    Cell { text: standing.packed.with_commas() },
    Cell { text: standing.short().with_commas(), is_strong: standing.short() > 0 },
    Cell { text: standing.spare().with_commas() },
  ]
}
