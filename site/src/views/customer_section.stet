// Who the order is for, and what they've asked for.
import ../desk
import ../rules/layers { Wish }
import ../rules/orders { Order }
import ./date_field { DateField }

pub view CustomerSection(order: Order) {
  <section class="part">
    <header><h2>"Customer"</h2></header>
    <div class="fields">
      <label>
        "Name"
        <input
          id="customer"
          autocomplete="off"
          value={order.customer}
          on.input={desk.change(:customer(value))}
        />
      </label>
      <label>
        "Pattern"
        <input autocomplete="off" value={order.pattern} on.input={desk.change(:pattern(value))}/>
      </label>
      <DateField due={order.due}/>
    </div>
    <div class="row wishes">
      for wish in Wish.all {
        <label>
          <input
            type="checkbox"
            disabled={desk.is_sent}
            checked={order.wishes.has(wish)}
            on.change={desk.change(:wish(wish, checked))}
          />
          "Must be {wish.name} safe"
        </label>
      }
    </div>
  </section>
}

pub view NotesSection(order: Order) {
  <section class="part">
    <header>
      <hgroup>
        <h2>"Notes for the shop"</h2>
        <p>"These go on the route card. The customer doesn't see them."</p>
      </hgroup>
    </header>
    <textarea
      aria-label="Notes for the shop"
      value={order.notes}
      on.input={desk.change(:notes(value))}
    ></textarea>
  </section>
}
