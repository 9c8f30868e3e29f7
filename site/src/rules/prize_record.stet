// A player's tries at every prize fair, and the streak that they make.
import json { Json }
import time
import ./game { Game }
import ./outings { number_of }
import ./tries { Card, takes_nothing_back }

pub type Record { pub readonly cards: Map<Int, Card> = Map() }
  claim every method {
    every number: Int { takes_nothing_back((old self).card(number), @card(number)) }
  }

pub Record is Json

pub fn Record.new() -> Record { Record {} }

pub fn Record.card(self, number: Int) -> Card { @cards.get(number) else Card() }

pub fn Record.count_run(edit self, number: Int, game: Game, today: time.Date) {
  spec was = old @card(number)
  claim @card(number).tries.size == was.tries.size + if was.terms(game) == :one_try { 1 } else { 0 }
  claim every other: Int { other == number or @card(other) == old @card(other) }

  @cards.get_or_insert(number, Card()).count_run(game, today)
}

pub fn Record.count_hint(edit self, number: Int) {
  spec was = old @card(number)
  claim @card(number).tries.size == was.tries.size + if was.award() is none { 1 } else { 0 }
  claim every other: Int { other == number or @card(other) == old @card(other) }

  @cards.get_or_insert(number, Card()).count_hint()
}

// Counts the tries that another browser has used as well.
pub fn Record.take_in(edit self, other: Record) {
  claim every number: Int {
    @card(number).has_taken_in(old @card(number), other.card(number))
  }

  for number, card in other.cards { @cards.get_or_insert(number, Card()).take_in(card) }
}

// Whether the date that's `days` before today has a rosette that was won in time.
fn Record.counts(self, today: time.Date, days: Int) -> Bool {
  today.plus_days(-days) is some(date) and @card(number_of(date)).is_won_by(date)
}

pub fn Record.streak(self, today: time.Date) -> Int {
  // The row ends today, or yesterday while today's result is undecided.
  spec latest = if @card(number_of(today)).award() is none { 1 } else { 0 }
  claim result >= 0 and every days in latest..latest + result { @counts(today, days) }
  claim not @counts(today, latest + result)

  from = if @card(number_of(today)).award() is none { 1 } else { 0 }
  var length = 0
  while @counts(today, from + length) { length += 1 }
  length
}
