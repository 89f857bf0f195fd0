import ./rules/examples
import ./rules/review { Review }
import ./views/kiln_panel { KilnPanel }
import ./views/plate { Paints }

view Page() {
  order = examples.trentham()

  <Paints/>
  <main class="order-form">
    <div></div>
    <KilnPanel order={order} review={Review.of(order)}/>
  </main>
}
