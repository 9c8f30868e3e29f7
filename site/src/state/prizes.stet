// Paying for runs and hints at a prize fair.
import widgets/toasts
import ../rules/game { Game }
import ../rules/prize_record { Record }
import ../rules/tries { Card, Terms }
import ./play
import ./stored_tries
import ./travel

// This is none unless a prize fair is open. It's private since it has the result of a run that's
// still under way.
live stored_card: Card? = if play.outing is :prize(number) {
  stored_tries.record.card(number)
} else {
  none
}

pub fn terms(game: Game) -> Terms { @stored_card?.terms(game) else :free }

// The tries that are left to pay for a hint with, or none if a hint is free.
pub fn tries_for_hint() -> Int? {
  card = try @stored_card
  if card.award() is none { card.tries_left() } else { none }
}

// Uses a try if this run takes one, and returns whether the trains may start.
pub fn pay_for_run(game: Game) -> Bool {
  :prize(number) = play.outing else return true
  if terms(game) != :one_try { return terms(game) == :free }
  today = travel.today()
  take_try(it => it.count_run(number, game, today))
}

// Uses a try unless the result is decided, and returns whether the hint may be given.
pub fn pay_for_hint() -> Bool {
  :prize(number) = play.outing else return true
  take_try(it => it.count_hint(number))
}

// A reload would give back a try that wasn't saved, so such a try isn't taken at all.
fn take_try(count: fn(edit Record)) -> Bool {
  if stored_tries.save(count) { return true }
  toasts.show("A try can't be saved on this device just now, so it wasn't taken.", kind: :warning)
  false
}
