// The pairs of layers that are kept clear of each other.
import ../desk
import ../rules/orders { Order }
import ../rules/wording { titles }

pub view PairList(order: Order) {
  if order.kept_clear.is_empty() { return }

  <ul class="pairs" aria-label="Layers that are kept clear">
    for pair in order.kept_clear key pair {
      names = titles(pair.layers_in(order))

      <li>
        <p>
          "{names} are kept clear of each other."
          if not pair.is_on_some_piece(order) {
            " " <small>"No piece has both, so the papers don't mention it."</small>
          }
        </p>
        <button
          class="small"
          aria-label="Drop the pair {names}"
          disabled={desk.is_sent}
          on.click={desk.change(:drop_pair(pair))}
        >
          "Drop the pair"
        </button>
      </li>
    }
  </ul>
}
