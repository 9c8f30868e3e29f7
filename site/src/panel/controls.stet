// The buttons below the cart.
import icons { Icon }
import ../state/play
import ../state/prizes
import ../state/service

pub view Controls() {
  <div class="buttons">
    // One button does both jobs, so that it keeps the focus. A double click mustn't do them both.
    <button
      class="main"
      class.primary={not service.is_won}
      disabled={play.game.is_empty() or prizes.terms(play.game) == :needs_every_stall}
      on.click={if event.click_count < 2 { service.run_or_skip() }}
    >
      if service.is_running {
        <Icon name={icons.fast_forward}/>
        "Skip to the end"
      } else {
        <Icon name={icons.train_front}/>
        "Run the trains"
      }
    </button>
    <button disabled={service.is_running} on.click={play.ask_for_hint()}>
      <Icon name={icons.lightbulb}/>
      "Hint"
    </button>
    <button disabled={service.is_running or play.game.is_empty()} on.click={play.clear()}>
      <Icon name={icons.eraser}/>
      "Clear"
    </button>
  </div>
}
