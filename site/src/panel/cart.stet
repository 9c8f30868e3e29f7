// The day's words. One that's on a stall leaves its outline here, which takes it back.
import ../state/dragging
import ../state/play
import ../state/service

pub view Cart() {
  <ul
    class="cart"
    class.crowded={play.outing is :prize(_)}
    class.idle={service.is_running}
    aria-label="The word cart"
  >
    for word in play.game.market.cart {
      name = word.upper_ascii()
      is_laid = play.game.row_of(word) is not none
      <li>
        <button
          id="cart-{word}"
          class="plain tag"
          class.is-laid={is_laid}
          disabled={service.is_running}
          aria-label={if is_laid { "Take back {name}" } else { name }}
          aria-pressed={if is_laid { none } else { play.in_hand == word }}
          on.pointerdown={dragging.press(word, event)}
          on.pointermove={dragging.move(event)}
          on.click={
            if not dragging.is_click(event) { return }
            if is_laid { play.take_back(word) } else { play.pick_up(word) }
          }
        >
          {name}
        </button>
      </li>
    }
  </ul>
}
