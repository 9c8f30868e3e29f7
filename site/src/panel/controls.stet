// The buttons below the cart, and the day's takings.
import icons { Icon }
import ../rules/takings
import ../state/play
import ../state/service
import ../state/travel
import ./stars { StarRow }

pub view Controls() {
  live is_won = service.has_result and takings.stars(play.game) == 3

  <div class="outcome" role="status">
    if service.has_result { <Result/> }
    if play.hint_text is some(text) { <p class="hint"><Icon name={icons.lightbulb}/>{text}</p> }
  </div>
  if service.train is some(train) {
    <div class="result">
      <span>"{train.time()} {train.title}"</span>
      <strong>{service.coins_so_far().with_noun("coin", "coins")}</strong>
    </div>
  }
  <div class="buttons">
    if @is_won { <Onward/> }

    // One button does both jobs, so that it keeps the focus.
    <button
      class="main"
      class.primary={not @is_won}
      disabled={play.game.is_empty()}
      on.click={if service.is_running { service.skip_to_end() } else { service.run_trains() }}
    >
      if service.is_running {
        <Icon name={icons.fast_forward}/>
        "Skip to the end"
      } else {
        <Icon name={icons.train_front}/>
        "Run the trains"
      }
    </button>
    if not @is_won {
      <button class="minor" disabled={service.is_running} on.click={play.give_hint()}>
        <Icon name={icons.lightbulb}/><span>"Hint"</span>
      </button>
      <button
        class="minor"
        disabled={service.is_running or play.game.is_empty()}
        on.click={play.clear()}
      >
        <Icon name={icons.eraser}/><span>"Clear"</span>
      </button>
    }
  </div>
}

view Onward() {
  if play.outing.next_day() is some(next) {
    <a class="button primary main" href={next.href()}>"Next day"<Icon name={icons.arrow_right}/></a>
  } else {
    <button class="primary main" on.click={travel.go_to_any_fair()}>
      "On to a fair"<Icon name={icons.arrow_right}/>
    </button>
  }
}

view Result() {
  game = play.game
  trading = takings.stalls_trading_all_day(game)

  <div class="result">
    <StarRow stars={takings.stars(game)}/>
    <strong>"{takings.from_day(game)} of {takings.most_from_day(game.market)} coins"</strong>
    <p>
      if trading == game.rows.size {
        "Every stall traded all day!"
      } else {
        "{trading} of {game.rows.size} stalls traded all day."
      }
    </p>
  </div>
}
