// The dialog for choosing a market.
import time
import ../rules/days { days }
import ../rules/outings { Outing }
import ../state/play
import ../state/progress
import ../state/revealed
import ../state/travel
import ./prize_calendar { Mark, PrizeCalendar, standing }
import ./stars { StarRow }
import ./titled_dialog { TitledDialog }
import ./transfer { Transfer }

pub view Markets(on.close) {
  var today = travel.today()

  <TitledDialog class="markets" title="Markets" on.close={on.close()}>
    <div class="tickets">
      for i, day in days key i {
        <Ticket outing={:day(i + 1)} caption="Day {i + 1}" on.click={on.close()}>
          for train in day.trains {
            <span class="width train-{train.name}">"{train.width}"</span>
          }
        </Ticket>
      }
    </div>
    <h3>"Fairs"</h3>
    <div class="tickets fairs">
      <Ticket outing={outings.fair_of(@today)} caption="Today's fair" on.click={on.close()}>
        "A new one every day"
      </Ticket>
      <Surprise
        caption="Travelling fair"
        on.click={
          travel.go_to_any_fair()
          on.close()
        }
      />
    </div>
    <PrizeFairs today={@today} on.open={on.close()}/>
    <h3>"Your progress"</h3>
    <Transfer/>
  </TitledDialog>
}

view PrizeFairs(today: time.Date, on.open) {
  number = outings.number_of(today)

  <h3>"Prize fairs"</h3>
  <div class="prize-fairs">
    <div class="tickets">
      <Ticket outing={:prize(number)} caption="Today's prize fair" on.click={on.open()}>
        <Mark number={number}/>{standing(number)}
      </Ticket>
      <Surprise
        caption="Surprise prize fair"
        on.click={
          travel.go_to_any_prize_fair()
          on.open()
        }
      />
      <p class="streak">
        <strong>"Streak: {revealed.streak(today)}"</strong>
        <small>"Dates in a row with a rosette that was won by the end of that day."</small>
      </p>
    </div>
    <PrizeCalendar today={today} on.open={on.open()}/>
  </div>
}

view Surprise(caption: Str, ...button) {
  <button class="plain ticket" aria-label={caption} ...>
    <small>{caption}</small>
    <strong>"Surprise me"</strong>
    <span class="foot">"There's always another"</span>
  </button>
}

view Ticket(outing: Outing, caption: Str, children: view(), ...a) {
  best = progress.best(outing)
  result = if outing is :prize(number) { ", {standing(number)}" } else { "" }

  <a
    class="ticket"
    href={outing.href()}
    aria-label="{caption}: {outing.title()}{result}, {best} of 3 stars"
    aria-current={if outing == play.outing { "page" } else { none }}
    ...
  >
    <small>{caption}</small>
    <strong>{outing.title()}</strong>
    <span class="foot"><span class="detail">children()</span><StarRow stars={best}/></span>
  </a>
}
