// The dialog for choosing a market.
import icons { Icon }
import widgets/dialog
import ../rules/days { days }
import ../rules/outings { Outing }
import ../state/play
import ../state/progress
import ../state/travel
import ./stars { StarRow }

pub view Calendar(on.close) {
  var today = travel.todays_fair()

  <dialog.Dialog class="calendar" aria-label="Markets" on.close={on.close()}>
    <header>
      <h2>"Markets"</h2>
      <button class="ghost icon" aria-label="Close" on.click={on.close()}>
        <Icon name={icons.x}/>
      </button>
    </header>
    <div class="tickets">
      for i, day in days key i {
        <Ticket outing={:day(i + 1)} caption="Day {i + 1}" on.click={on.close()}>
          for train in day.trains {
            <span class="width train-{train.name}">"{train.width}"</span>
          }
        </Ticket>
      }
    </div>
    <h3>"Fairs"</h3>
    <div class="tickets fairs">
      <Ticket outing={@today} caption="Today's fair" on.click={on.close()}>
        "A new one every day"
      </Ticket>
      <button
        class="plain ticket"
        aria-label="Travelling fair"
        on.click={
          travel.go_to_any_fair()
          on.close()
        }
      >
        <small>"Travelling fair"</small>
        <strong>"Surprise me"</strong>
        <span class="foot">"There's always another"</span>
      </button>
    </div>
  </dialog.Dialog>
}

view Ticket(outing: Outing, caption: Str, children: view(), ...a) {
  best = progress.best(outing)

  <a
    class="ticket"
    href={outing.href()}
    aria-label="{caption}: {outing.title()}, {best} of 3 stars"
    aria-current={if outing == play.outing { "page" } else { none }}
    ...
  >
    <small>{caption}</small>
    <strong>{outing.title()}</strong>
    <span class="foot"><span class="detail">children()</span><StarRow stars={best}/></span>
  </a>
}
