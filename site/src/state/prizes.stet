// The tries that this browser has used at prize fairs. They're saved apart from the words, so that
// no move in another tab can overwrite one.
import json
import storage
import time
import widgets/toasts
import ../rules/game { Game }
import ../rules/prize_record { Record }
import ../rules/tries { Award, Card, Terms }
import ./play
import ./progress
import ./service
import ./travel
import ./writes { Write }

const key = "railway-market-prizes"

live saved = storage.slot(key, Record())

// This is none unless a prize fair is open.
pub live card: Card? = if play.outing is :prize(number) { @saved.value.card(number) } else { none }

// A run counts at once, but how it went is left for the trains to show. Until they've gone, its
// result and the streak are shown from this.
var before_run = Record()

// This includes what another tab has saved without this one hearing of it.
pub fn newest() -> Record {
  @saved.read_again()
  @saved.value
}

pub fn shown_card(number: Int) -> Card {
  is_under_way = service.is_running and play.outing == :prize(number)
  if is_under_way { @before_run.card(number) } else { @saved.value.card(number) }
}

pub fn award_at(number: Int) -> Award? { shown_card(number).award() }

pub fn is_begun(number: Int) -> Bool {
  not @saved.value.card(number).tries.is_empty() or progress.has_been_played(:prize(number))
}

pub fn standing(number: Int) -> Text {
  award_at(number)?.title else if is_begun(number) { "Begun" } else { "Not begun" }
}

pub fn streak(today: time.Date) -> Int {
  is_under_way = service.is_running and play.outing is :prize(_)
  if is_under_way { @before_run.streak(today) } else { @saved.value.streak(today) }
}

pub fn terms(game: Game) -> Terms { @card?.terms(game) else :free }

// Uses a try if this run takes one, and returns whether the trains may start.
pub fn pay_for_run(game: Game) -> Bool {
  :prize(number) = play.outing else return true
  @before_run = @saved.value
  if terms(game) != :one_try { return terms(game) == :free }
  today = travel.today()
  save(it => it.count_run(number, game, today))
}

// Uses a try unless the result is decided, and returns whether the hint may be given.
pub fn pay_for_hint() -> Bool {
  :prize(number) = play.outing else return true
  save(it => it.count_hint(number))
}

// A reload would give back a try that wasn't saved, so such a try isn't taken at all. The slot's
// own `change` would go on showing it, which is why the slot is only read.
fn save(count: fn(edit Record)) -> Bool {
  var record = newest()
  if @saved.is_unreadable {
    _ = Storage.set(:local, "{key}.unread", Storage.get(:local, key))
  }

  count(edit record)
  if Storage.set(:local, key, json.encode(record)) { return true }
  toasts.show("A try can't be saved on this device just now, so it wasn't taken.", kind: :warning)
  false
}

pub fn writes_to_take_in(other: Record) -> List<Write> {
  var joined = newest()
  joined.take_in(other)
  if joined == @saved.value { return [] }
  writes.replacing(key, json.encode(joined), @saved.is_unreadable)
}
