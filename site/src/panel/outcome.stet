// The day's takings, or the latest hint.
import icons { Icon }
import ../rules/takings
import ../state/play
import ../state/service
import ../state/travel
import ./stars { StarRow }

pub view Outcome() {
  // The count of coins changes too often to be read aloud, so it's outside the status.
  if service.train is some(train) {
    <div class="result">
      <span>"{train.time()} {train.title}"</span>
      <strong>{service.coins_so_far().with_noun("coin", "coins")}</strong>
    </div>
  }
  <div class="status-area" role="status">
    if play.hint_text is some(text) {
      <p class="hint"><Icon name={icons.lightbulb}/>{text}</p>
    }
    if service.has_result { <Result/> }
  </div>
}

view Result() {
  game = play.settled

  <div class="result" class.won={service.is_won}>
    <StarRow stars={takings.stars(game)}/>
    <strong>"{takings.from_day(game)} of {takings.most_from_day(game.market)} coins"</strong>
    if service.is_won {
      <p>"Every stall traded all day!"</p>
      <Onward/>
    } else {
      <p>"{takings.stalls_trading_all_day(game)} of {game.rows.size} stalls traded all day."</p>
    }
  </div>
}

view Onward() {
  if play.outing.next_day() is some(next) {
    <a class="button primary" href={next.href()}>"Next day"<Icon name={icons.arrow_right}/></a>
  } else if play.outing is :prize(_) {
    <button class="primary" on.click={travel.go_to_any_prize_fair()}>
      "On to a new prize fair"<Icon name={icons.arrow_right}/>
    </button>
  } else {
    <button class="primary" on.click={travel.go_to_any_fair()}>
      "On to a new fair"<Icon name={icons.arrow_right}/>
    </button>
  }
}
