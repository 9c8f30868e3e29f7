// What this tab may show of the prize fairs. A run is counted and saved as it starts, but how it
// went is left for its trains to show. So views get tries from here, and never from
// stored_tries.stet, which would give the result away.
import time
import ../rules/prize_record { Record }
import ../rules/tries { Award, Card }
import ./play
import ./progress
import ./service
import ./stored_tries

// The number of the prize fair whose trains are running in this tab.
live under_way: Int? = if service.is_running and play.outing is :prize(number) {
  number
} else {
  none
}

var before_run = Record()

// This has to come before a run is paid for.
pub fn hold_back_result() {
  if play.outing is :prize(_) { @before_run = stored_tries.record }
}

// Only the running prize fair is held back, so another tab's result elsewhere shows at once.
fn card(number: Int) -> Card {
  if @under_way == number { @before_run.card(number) } else { stored_tries.record.card(number) }
}

// The streak comes from many prize fairs, so it's held back during a run at any of them.
pub fn streak(today: time.Date) -> Int {
  if @under_way is none { stored_tries.record.streak(today) } else { @before_run.streak(today) }
}

pub fn award_at(number: Int) -> Award? { card(number).award() }

pub fn is_begun(number: Int) -> Bool {
  not stored_tries.record.card(number).tries.is_empty() or progress.has_been_played(:prize(number))
}

// `card` leaves out the tries that are under way, but `tries_left` has already counted them.
pub data RevealedTries { number: Int, card: Card, tries_left: Int }

// This is none unless a prize fair is open.
pub live open_tries: RevealedTries? = if play.outing is :prize(number) {
  RevealedTries {
    number,
    card: card(number),
    tries_left: stored_tries.record.card(number).tries_left(),
  }
} else {
  none
}
