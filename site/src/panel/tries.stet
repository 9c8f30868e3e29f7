// A prize fair's three tries: how the used ones went, and how many are left.
import icons { Icon }
import ../rules/tries { Card, Terms, Try, try_count }
import ../state/play
import ../state/prizes
import ../state/service

table explanation(terms: Terms) -> Str {
  :needs_every_stall => "A run needs a word on every stall."
  :one_try           => "Running the trains uses one."
  :free              => "You've tried this, so a run is free."
}

pub view Tries(card: Card) {
  // A run counts at once, but how it went is left for the trains to show.
  known = service.card_at_start else card

  <div class="tries">
    <ol aria-label="Your tries">
      for i in 0..try_count {
        if known.tries.get(i) is some(used) {
          <UsedTry used={used}/>
        } else if i < card.tries.size {
          <li class="used">"Under way"</li>
        } else {
          <li class="unused">"Try {i + 1}"</li>
        }
      }
    </ol>
    <p role="status">
      <strong class="left">"{card.tries_left().with_noun("try", "tries")} left"</strong>
      if known.award() is some(award) {
        <strong class="award">{award.title}</strong>
      } else if not service.is_running {
        <span class="terms">{explanation(prizes.terms(play.game))}</span>
      }
    </p>
  </div>
}

view UsedTry(used: Try) {
  match used {
    :hint => <li class="used"><Icon name={icons.lightbulb}/>"Hint"</li>
    :run(run) => <li class="used">
      for row, traded in run.traded key row {
        <span
          class="square"
          class.traded={traded}
          role="img"
          aria-label="Stall {row + 1} {if traded { "traded all day" } else { "was shut" }}"
        >
          <Icon name={if traded { icons.check } else { icons.x }}/>
        </span>
      }
    </li>
  }
}
