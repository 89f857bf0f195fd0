// Tells a newcomer what the page is, and leads to the other examples.
import ../desk
import ../rules/examples

const tour: List<(Int, Text)> = [
  (examples.trentham().number, "one that works"),
  (examples.gilt_under_blue().number, "one that the kiln would ruin"),
  (examples.hotel_service().number, "one that asks too much of its gold"),
]

pub view ExampleNote(showing: Int) {
  <p class="example">
    <span>
      "This order is an example" if desk.is_sent { "." } else { ", so change whatever you like." }
    </span>
    for (number, label) in tour key number {
      if number == showing or not desk.orders.any(order => order.number == number) { continue }
      <button class="link" on.click={desk.open(number)}>"See {label}"</button>
    }
  </p>
}
