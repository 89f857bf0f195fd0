// The frame that the confirmation and the route card share.
import icons { Icon }
import locale
import ../desk
import ../rules/jobs { Job }
import ../rules/orders { Order }
import ./problem_list { ProblemList }
import ./undo_keys

// Draws the paper if there's a job for it, and otherwise says what's holding it up.
pub view Paper(name: Str, issued: Job?, content: view(Job)) {
  <NotAdded/>
  if issued is some(job) {
    <Toolbar name={name}/>
    <article class="paper light">content(job)</article>
  } else {
    <section class="part held">
      <h2>"The {name} can't be issued yet"</h2>
      <ProblemList problems={desk.review.problems} order={desk.order}/>
    </section>
  }
}

// Warns of a piece that has been typed on the form, but isn't in the order.
pub view NotAdded() {
  if desk.new_piece.name.is_blank() { return }

  <p class="alert warning not-added" role="alert">
    "Not added: {desk.new_piece.name.trim()}. "
    if desk.is_sent {
      "No piece can be added while the order is in the shop."
    } else {
      "To put it on the papers, press Add piece on the order form."
    }
  </p>
}

view Toolbar(name: Str) {
  <div class="toolbar">
    <label>
      "Letterhead"
      <input
        autocomplete="organization"
        value={desk.works}
        on.input={desk.rename_works(value)}
        on.keydown={_ = undo_keys.press(event, :letterhead)}
      />
    </label>
    <button class="primary" on.click={Window.print()}>
      <Icon name={icons.printer}/>"Print the {name}"
    </button>
  </div>
}

pub view Facts(order: Order) {
  var today = locale.local_date(Clock.now())

  // A paper may be left on the screen overnight, and printed in the morning.
  task keep_date {
    loop {
      await sleep(1m)
      @today = locale.local_date(Clock.now())
    }
  }

  <dl class="facts">
    <div><dt>"Customer"</dt><dd>{order.customer.trim()}</dd></div>
    if not order.pattern.is_blank() {
      <div><dt>"Pattern"</dt><dd>{order.pattern.trim()}</dd></div>
    }
    if order.due is some(due) {
      <div><dt>"Wanted by"</dt><dd>{locale.date(due, :long)}</dd></div>
    }
    if @today is some(day) {
      <div><dt>"Issued"</dt><dd>{locale.date(day, :long)}</dd></div>
    }
  </dl>
}
