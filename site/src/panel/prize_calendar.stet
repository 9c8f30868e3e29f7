// The prize fairs of a month at a time, with how each went.
import icons { Icon }
import time
import ../rules/outings { Outing, date_name, month_name, number_of }
import ../rules/tries { Award }
import ../state/play
import ../state/revealed
import ./rosette { Rosette }

const weekdays: List<Text> = ["Mon", "Tue", "Wed", "Thu", "Fri", "Sat", "Sun"]

pub view PrizeCalendar(today: time.Date, on.open) {
  var month = today.year_month()
  live earlier = @month.plus_months(-1)
  live later = @month.plus_months(1)

  <section class="months" aria-label="Prize fair calendar">
    <header>
      <button
        class="ghost icon"
        aria-label="Previous month"
        disabled={(@earlier?.year else 0) < outings.first_year}
        on.click={@month = @earlier else @month}
      >
        <Icon name={icons.chevron_left}/>
      </button>
      <h4 aria-live="polite">{month_name(@month)}</h4>
      <button
        class="ghost icon"
        aria-label="Next month"
        disabled={@later is none}
        on.click={@month = @later else @month}
      >
        <Icon name={icons.chevron_right}/>
      </button>
    </header>
    <div class="dates">
      for name in weekdays { <small aria-hidden="true">{name}</small> }
      for date in @month.first_day().through(@month.last_day()) key number_of(date) {
        <DateSquare date={date} today={today} on.click={on.open()}/>
      }
    </div>
    <ul class="key" aria-hidden="true">
      for award in Award.all { <li><Rosette award={award}/>{award.title}</li> }
      <li><Icon name={icons.hourglass}/>"Begun"</li>
    </ul>
  </section>
}

view DateSquare(date: time.Date, today: time.Date, on.click) {
  number = number_of(date)
  label = "{date_name(date)}: {standing(number)}"

  if date <= today {
    <a
      class="date"
      class.today={date == today}
      style.--weekday={date.weekday()}
      href={Outing.prize(number).href()}
      aria-label={label}
      aria-current={if play.outing == :prize(number) { "page" } else { none }}
      title={standing(number)}
      on.click={on.click()}
    >
      "{date.day}"<Mark number={number}/>
    </a>
  } else {
    <span
      class="date"
      style.--weekday={date.weekday()}
      role="link"
      aria-disabled="true"
      aria-label={label}
    >
      "{date.day}"<Mark number={number}/>
    </span>
  }
}

// A prize fair's result in words, or how far it has got.
pub fn standing(number: Int) -> Text {
  revealed.award_at(number)?.title
    else if revealed.is_begun(number) { "Begun" } else { "Not begun" }
}

// A prize fair's rosette, or a sign that it's been begun.
pub view Mark(number: Int) {
  if revealed.award_at(number) is some(award) {
    <Rosette award={award}/>
  } else if revealed.is_begun(number) {
    <span class="begun"><Icon name={icons.hourglass}/></span>
  }
}
