// What the fields for a figure, a count, a date and a covering have in common. Each is saved only
// when it's entered or left, and has a message of its own if it's refused.
import widgets/toasts
import ../desk
import ../rules/jobs { Stage }
import ../rules/orders { LossKind }
import ./unsaved { AskBeforeLeaving }

// Which part of an order a field is for. Its label won't do, since that follows a name.
pub type Field =
  | due
  | low(layer: Int)
  | high(layer: Int)
  | covers(layer: Int)
  | quantity(piece: Int)
  | new_piece
  | loss(LossKind)
  | count(run: Int, piece: Int, stage: Stage)

// A figure is only saved when it's entered, since it passes through others as it's typed.
pub view EnteredField(shown: Text, on.enter: Text, ...input) {
  var is_being_typed = false

  <input
    autocomplete="off"
    value={shown}
    on.beforeinput={@is_being_typed = true}
    on.change={
      @is_being_typed = false
      on.enter(value)
    }
    on.blur={@is_being_typed = false}
    ...
  />
  if @is_being_typed { <AskBeforeLeaving/> }
}

// Says why an entry was refused, or with none, takes that back.
pub fn report(field: Field, refusal: Text?) {
  place = (desk.order.number, field)
  if refusal is some(sentence) { complain(place, sentence) } else { complain.stop_for(place) }
}

// It stays until it's dismissed or mended, even if the clerk goes straight on to the papers.
action complain(place: (Int, Field), sentence: Text) {
  restart if running for place

  _ = await toasts.show_with_button(sentence, "OK", kind: :error, duration: 0s)
}
