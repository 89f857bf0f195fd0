// The letter that goes to the customer.
import ../desk
import ../rules/customer_terms { care_advice, decoration_of, pair_promise }
import ../rules/jobs { Job }
import ../rules/layers { Wish }
import ../rules/orders { Order }
import ../rules/pairs
import ../rules/stacking { layers_of }
import ./paper { Facts }
import ./plate { Plate, Sample }
import ./tables { Cell, Heading, TextTable }

pub view Confirmation(job: Job) {
  order = job.order

  <header>
    <p class="works">{desk.works}</p>
    <h2>"Confirmation of order No. {order.number}"</h2>
  </header>
  <Facts order={order}/>
  <Pattern job={job}/>
  <section>
    <h3>"Your service"</h3>
    <Service order={order}/>
  </section>
  <section class="care">
    <h3>"Caring for it"</h3>
    for wish in Wish.all { <p>{care_advice(order, wish)}</p> }
  </section>
  <footer>
    <p>"Please check these details, and return a signed copy so that we can begin."</p>
    <div class="signing"><span>"Signed"</span><span>"Date"</span></div>
  </footer>
}

view Pattern(job: Job) {
  layers = layers_of(job.plan)
  ordered = job.order.pieces.sum(piece => piece.quantity)

  <section class="pattern">
    <Plate class="portrait" layers={layers} label="An impression of the pattern"/>
    <div>
      <p class="thanks">
        "Thank you for your order of {ordered.with_noun("piece", "pieces")}. "
        "The pattern is built up over {job.plan.size.with_noun("firing", "firings")}, from:"
      </p>
      <ul>
        for layer in layers {
          <li>
            <Sample class="swatch" layer={layer}/>
            <span>{layer.title()} " " <small>{layer.specification()}</small></span>
          </li>
        }
      </ul>
      for pair in pairs.to_promise(job.order) key pair { <p>{pair_promise(pair, job.order)}</p> }
    </div>
  </section>
}

const headings: List<Heading> = [
  Heading { label: "Piece" },
  Heading { label: "Quantity", is_figure: true },
  Heading { label: "Decoration" },
  Heading { label: "Dishwasher", is_figure: true },
  Heading { label: "Microwave", is_figure: true },
]

view Service(order: Order) {
  rows: List<List<Cell>> = order.pieces.map(piece => [
    Cell { text: piece.title() },
    Cell { text: piece.quantity.with_commas() },
    Cell { text: decoration_of(piece, order.layers) },
    Cell { text: if order.is_safe_for(:dishwasher, piece) { "Yes" } else { "No" } },
    Cell { text: if order.is_safe_for(:microwave, piece) { "Yes" } else { "No" } },
  ])

  <TextTable class="service" label="Your service" headings={headings} rows={rows}/>
}
