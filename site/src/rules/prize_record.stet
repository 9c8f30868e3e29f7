// A player's tries at every prize fair.
import json { Json }
import time
import ./game { Game }
import ./tries { Card, takes_nothing_back }

pub type Record { cards: Map<Int, Card> = Map() }
  claim every method {
    every number: Int { takes_nothing_back((old self).card(number), @card(number)) }
  }

pub Record is Json

pub fn Record.new() -> Record { Record {} }

pub fn Record.card(self, number: Int) -> Card { @cards.get(number) else Card() }

pub fn Record.count_run(edit self, number: Int, game: Game, today: time.Date) {
  claim every other: Int { other == number or @card(other) == old @card(other) }

  @cards.get_or_insert(number, Card()).count_run(game, today)
}

pub fn Record.count_hint(edit self, number: Int) {
  claim every other: Int { other == number or @card(other) == old @card(other) }

  @cards.get_or_insert(number, Card()).count_hint()
}
