import ../desk
import ../rules/explanations { headline }
import ./customer_section { CustomerSection, NotesSection }
import ./example_note { ExampleNote }
import ./kiln_panel { KilnPanel }
import ./layers_section { LayersSection }
import ./losses_section { LossesSection }
import ./pieces_section { PiecesSection }

pub view OrderForm() {
  if desk.order.is_example { <ExampleNote showing={desk.order.number}/> }
  if desk.is_sent {
    <p class="alert primary fixed">
      "This order is in the shop, so its wishes, layers, pieces and losses are fixed: every run "
      "has to be fired like the first. You can still change the customer, pattern name, date, "
      "notes and quantities. To free the rest, cancel its runs on the Shop sheet."
    </p>
  }
  <div class="order-form" class.sent={desk.is_sent}>
    <div class="parts">
      <CustomerSection order={desk.order}/>
      <LayersSection order={desk.order}/>
      <PiecesSection order={desk.order}/>
      <LossesSection losses={desk.order.losses} review={desk.review}/>
      <NotesSection order={desk.order}/>
      if desk.review.problems.first_where(problem => problem is not :missing(_)) is some(problem) {
        <button class="primary danger warning-bar" on.click={Window.scroll_to("plan")}>
          "{headline(problem)}. See why"
        </button>
      }
    </div>
    <KilnPanel id="plan" class="outcome" order={desk.order} review={desk.review}/>
  </div>
}
