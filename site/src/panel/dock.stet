// The panel beside or below the market. It holds the cart, which is only the words, and with it the
// tries, the buttons and the result.
import ../state/dragging
import ../state/revealed
import ./cart { Cart }
import ./controls { Controls }
import ./outcome { Outcome }
import ./tries { Tries }

pub view Dock() {
  <section
    id="dock"
    class="dock"
    class.held={dragging.dock_height is not none}
    style.--held-height={dragging.dock_height}
    aria-label="Your words"
  >
    if revealed.open_tries is some(shown) {
      <Tries shown={shown}/>
    } else {
      <p class="caption">"Drag a word onto a stall, then slide it."</p>
    }
    <Cart/>
    <Controls/>
    <Outcome/>
  </section>
}
