// Paying for runs and hints at a prize fair, and what's shown of its tries.
import time
import widgets/toasts
import ../rules/game { Game }
import ../rules/prize_record { Record }
import ../rules/tries { Award, Card, Terms }
import ./play
import ./progress
import ./service
import ./stored_tries
import ./travel

// This is none unless a prize fair is open.
pub live card: Card? = if play.outing is :prize(number) {
  stored_tries.record.card(number)
} else {
  none
}

// A run counts at once, but how it went is left for the trains to show. Until they've gone, its
// result and the streak are shown from this.
var before_run = Record()

pub fn shown_card(number: Int) -> Card {
  is_under_way = service.is_running and play.outing == :prize(number)
  if is_under_way { @before_run.card(number) } else { stored_tries.record.card(number) }
}

pub fn award_at(number: Int) -> Award? { shown_card(number).award() }

pub fn is_begun(number: Int) -> Bool {
  not stored_tries.record.card(number).tries.is_empty() or progress.has_been_played(:prize(number))
}

pub fn standing(number: Int) -> Text {
  award_at(number)?.title else if is_begun(number) { "Begun" } else { "Not begun" }
}

pub fn streak(today: time.Date) -> Int {
  is_under_way = service.is_running and play.outing is :prize(_)
  if is_under_way { @before_run.streak(today) } else { stored_tries.record.streak(today) }
}

pub fn terms(game: Game) -> Terms { @card?.terms(game) else :free }

// Uses a try if this run takes one, and returns whether the trains may start.
pub fn pay_for_run(game: Game) -> Bool {
  :prize(number) = play.outing else return true
  @before_run = stored_tries.record
  if terms(game) != :one_try { return terms(game) == :free }
  today = travel.today()
  take_try(it => it.count_run(number, game, today))
}

// Uses a try unless the result is decided, and returns whether the hint may be given.
pub fn pay_for_hint() -> Bool {
  :prize(number) = play.outing else return true
  take_try(it => it.count_hint(number))
}

// A reload would give back a try that wasn't saved, so such a try isn't taken at all.
fn take_try(count: fn(edit Record)) -> Bool {
  if stored_tries.save(count) { return true }
  toasts.show("A try can't be saved on this device just now, so it wasn't taken.", kind: :warning)
  false
}
