import time
import ./fairs
import ./game { Game }
import ./helpers { digest, plain_reading }

// Every place where a word stays on a stall's awnings, with a letter on each side of the rails.
fn places(stall: Stall, word: Word) -> List<Placement> {
  var found = List<Placement>()
  for start in stall.first..stall.crossing.rails {
    if stall.crossing.rails < start + word.size - 1 <= stall.last {
      found.push(Placement { word, start })
    }
  }

  found
}

fn gets_past(stall: Stall, placement: Placement, trains: [Train]) -> Bool {
  trains.all(train => words.is_word(plain_reading(stall, placement, train)))
}

fn can_get_past(stall: Stall, word: Word, trains: [Train]) -> Bool {
  places(stall, word).any(placement => gets_past(stall, placement, trains))
}

// Every way to choose a different lasting word for each stall.
fn ways_to_share(fair: Market) -> List<List<Word>> {
  var ways: List<List<Word>> = [[]]
  for stall in fair.stalls {
    lasting = fair.cart.filter(word => can_get_past(stall, word, fair.trains))
    ways = ways.flat_map(way => lasting.filter(word => not way.has(word)).map(word => way + [word]))
  }

  ways
}

fn is_right_after_a_click(fair: Market, word: Word, row: Int) -> Bool {
  var game = Game.new(fair)
  expect game.lay_centered(word, row)
  game.rows[row] is some(dropped) and gets_past(fair.stalls[row], dropped, fair.trains)
}

// This tries every word at every place on every stall, and doesn't look at the market's answers.
fn check_prize_fair(number: Int) {
  fair = (search(number) else panic("prize fair {number} had to fall back")).market
  expect fair.stalls.size == 5 and fair.trains.size >= 2
  expect fair.cart.size == 9 and Set.of(fair.cart).size == 9
  [answers] = ways_to_share(fair) else panic("prize fair {number} hasn't just one solution")

  var shared = 0, giveaways = 0
  for row, stall in fair.stalls {
    expect places(stall, answers[row]).any(placement => {
      fair.trains.all(train => words.is_everyday(plain_reading(stall, placement, train)))
    })

    if fair.stalls.count(it => can_get_past(it, answers[row], fair.trains)) > 1 { shared += 1 }
    if is_right_after_a_click(fair, answers[row], row) { giveaways += 1 }
    for word in fair.cart { expect not places(stall, word).is_empty() }
    for train in fair.trains {
      span = stall.crossing.span(train)
      expect stall.first <= span.first and span.end - 1 <= stall.last
    }
  }

  expect shared >= 2 and giveaways <= 1
  for spare in fair.cart.filter(word => not answers.has(word)) {
    expect fair.stalls.any(stall => can_get_past(stall, spare, fair.trains[..1]))
  }
}

test "any number makes a prize fair that keeps the rules" (number: Int) {
  set_time_limit(120s)
  check_prize_fair(number)
}

test "prize fairs 0 to 1,000 keep the rules, and so does the one with the largest number" {
  set_time_limit(240s)
  for number in 0..=1000 { check_prize_fair(number) }
  check_prize_fair(Int.max_value())
}

test "the prize fair of every date in 2027 keeps the rules" {
  set_time_limit(120s)
  for month in 1..=12 {
    for day in 1..=time.days_in_month(2027, month) {
      check_prize_fair(20270000 + month * 100 + day)
    }
  }
}

test "prize fairs 1 to 30 have at least 110 different answers" {
  var answers = Set<Word>()
  for number in 1..=30 {
    for word in ways_to_share(market(number))[0] { answers.add(word) }
  }

  expect answers.size >= 110
}

test "a fair isn't taken for a prize fair" {
  expect PrizeMarket.checked(fairs.market(7) else panic("there's no fair 7")) is none
}

fn fingerprint(numbers: [Int]) -> Text {
  var text = ""
  for number in numbers {
    fair = market(number)
    text.add("{fair.trains.map(train => train.name).join(" ")} {fair.cart.join(" ")}\n")
    for stall in fair.stalls {
      text.add("{stall.first} {stall.crossing.rails} {stall.crossing.lean.name} {stall.last}\n")
    }
  }

  digest(text)
}

// Tries and rosettes are saved by a prize fair's number. So if this fails, undo the change, and
// don't copy the new answer into it.
test "every number gives the prize fair that it always has" {
  set_time_limit(120s)
  expect fingerprint(List.filled_by(200, i => i)) == "fad520f96cb5b387"
  expect fingerprint(List.filled_by(31, i => 20270101 + i) + [99_999, Int.max_value()])
    == "3dc53f86933df0e0"
}
