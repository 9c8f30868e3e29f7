// A prize fair's three tries: how the used ones went, how many are left, and the result.
import icons { Icon }
import ../rules/tries { Terms, Try, try_count }
import ../state/play
import ../state/prizes
import ../state/revealed { RevealedTries }
import ../state/service
import ./copy_result { CopyResult }
import ./rosette { Rosette }

table explanation(terms: Terms) -> Str {
  :needs_every_stall => "A run needs a word on every stall."
  :one_try           => "Running the trains uses one."
  :free              => "You've tried this, so a run is free."
}

pub view Tries(shown: RevealedTries) {
  award = shown.card.award()

  <div class="tries">
    <ol aria-label="Your tries">
      for i in 0..try_count {
        if shown.card.tries.get(i) is some(used) {
          <UsedTry used={used}/>
        } else if i < try_count - shown.tries_left {
          <li class="used">"Under way"</li>
        } else {
          <li class="unused">"Try {i + 1}"</li>
        }
      }
    </ol>
    <div class="standing">
      if award is some(won) { <Rosette award={won}/> }
      <p role="status">
        if award is some(won) {
          <strong class="award">{won.title}</strong>
          <span class="terms">"Runs and hints are free"</span>
        } else {
          <strong class="left">"{shown.tries_left.with_noun("try", "tries")} left"</strong>
          if not service.is_running {
            <span class="terms">{explanation(prizes.terms(play.game))}</span>
          }
        }
      </p>
      if award is not none {
        <CopyResult key={shown.number} number={shown.number} card={shown.card}/>
      }
    </div>
  </div>
}

view UsedTry(used: Try) {
  match used {
    :hint => <li class="used"><Icon name={icons.lightbulb}/>"Hint"</li>
    :run(run) => <li class="used">
      for row, traded in run.traded key row {
        <span
          class="square"
          class.traded={traded}
          role="img"
          aria-label="Stall {row + 1} {if traded { "traded all day" } else { "was shut" }}"
        >
          <Icon name={if traded { icons.check } else { icons.x }}/>
        </span>
      }
    </li>
  }
}
