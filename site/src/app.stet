import ./rules/examples
import ./views/plate { Paints, Plate }

view Page() {
  <Paints/>
  <main class="row">
    for order in examples.all() {
      <Plate layers={order.layers} label={order.pattern} width="400"/>
    }
  </main>
}
