// A day's puzzle: its stalls, its timetable and the words on its cart.
import ./folding { Column, Crossing, Placement, Train, Word }
import ./words

// A row of awnings, from the column `first` to the column `last`.
pub data Stall { first: Column, last: Column, crossing: Crossing }

// A word has to stay on the awnings, and have a letter on each side of the rails. If it could lie
// beside the railway, no train would ever trouble it.
pub fn Stall.holds(self, placement: Placement) -> Bool {
  spec columns = range_list(placement.start, placement.start + placement.word.size)
  claim result
    == ((every column in columns { @first <= column <= @last })
      and (any column in columns { column < @crossing.rails })
      and any column in columns { column > @crossing.rails })

  last_letter = placement.start + placement.word.size - 1
  @first <= placement.start < @crossing.rails < last_letter <= @last
}

pub proof fn no_word_dodges_a_train(stall: Stall, placement: Placement, train: Train) {
  claim if stall.holds(placement) { stall.reading(placement, train).size < placement.word.size }
}

// Returns the place for a word that's closest to the wanted start, or none if it can't fit here.
pub fn Stall.nearest(self, word: Word, wanted: Int) -> Placement? {
  claim if result is some(found) { found.word == word and @holds(found) }
  claim every start: Column {
    if @holds(Placement { word, start }) {
      result is some(found) and (found.start - wanted).abs() <= (start - wanted).abs()
    }
  }

  lowest = max(@first, @crossing.rails + 2 - word.size)
  highest = min(@last + 1 - word.size, @crossing.rails - 1)
  if lowest > highest { return none }
  Placement { word, start: wanted.clamp(lowest, highest) }
}

// Where a click aims a word, which is with its middle over the rails. It also decides which answers
// are too easy for a prize fair, so a change to it would change those puzzles.
pub fn Stall.centered_start(self, word: Str) -> Int { @crossing.rails - word.size / 2 }

// Every way to lay a word here, from left to right.
pub fn Stall.placements(self, word: Word) -> List<Placement> {
  claim every placement: Placement {
    result.has(placement) == (placement.word == word and @holds(placement))
  }

  var found = List<Placement>()
  for start in @first..=@last {
    placement = Placement { word, start }
    if @holds(placement) { found.push(placement) }
  }

  found
}

pub fn Stall.reading(self, placement: Placement, train: Train) -> Text {
  // It's every letter that's left of the train, and then every letter that's right of it.
  spec span = @crossing.span(train)
  spec word = placement.word
  spec before = (span.first - placement.start).clamp(0, word.size)
  spec after = (placement.start + word.size - span.end).clamp(0, word.size)
  claim result.bytes == word.bytes[..before] + word.bytes[word.size - after..]

  placement.fold(@crossing.span(train)).reading()
}

pub fn Stall.survives(self, placement: Placement, train: Train) -> Bool {
  claim never panics

  words.is_word(@reading(placement, train))
}

pub fn Stall.survives_all(self, placement: Placement, trains: [Train]) -> Bool {
  trains.all(train => @survives(placement, train))
}

// Whether there's some way to lay a word on this stall so that it trades all day.
pub fn lasts_on(stall: Stall, word: Word, trains: [Train]) -> Bool {
  stall.placements(word).any(placement => stall.survives_all(placement, trains))
}

// Whether there's some way to lay a word on one of these stalls so that it trades all day.
pub spec fn can_last(word: Word, stalls: [Stall], trains: [Train]) -> Bool {
  any stall in stalls {
    any placement: Placement {
      placement.word == word and stall.holds(placement) and stall.survives_all(placement, trains)
    }
  }
}

// What someone proposes for a market. `answers` has a word for each stall.
pub data Plan {
  stalls: List<Stall>,
  trains: List<Train>,
  cart: List<Word>,
  answers: List<Placement>,
}

pub spec fn is_sound(plan: Plan) -> Bool {
  Plan { stalls, trains, cart, answers } = plan
  stalls.size > 0
    and trains.size > 0
    and answers.size == stalls.size
    and (every i in 1..trains.size { trains[i - 1].width < trains[i].width })
    and answers.all_distinct(answer => answer.word)
    and every row, answer in answers {
      cart.has(answer.word)
        and stalls[row].holds(answer)
        and stalls[row].survives_all(answer, trains)
    }
}

pub type Market {
  pub readonly stalls: List<Stall>,
  pub readonly trains: List<Train>,
  pub readonly cart: List<Word>,
  pub readonly answers: List<Placement>,
}
  claim @stalls.size > 0 and @trains.size > 0 and @answers.size == @stalls.size
  // Each train is wider than the one before it.
  claim every i in 1..@trains.size { @trains[i - 1].width < @trains[i].width }
  // Every row has a word on the cart that fits it and survives all of its trains.
  claim every row, stall in @stalls {
    @cart.has(@answers[row].word)
      and stall.holds(@answers[row])
      and stall.survives_all(@answers[row], @trains)
  }
  // No two rows need the same word, so they can all trade at once.
  claim every row in 0..@answers.size {
    every earlier in 0..row { @answers[earlier].word != @answers[row].word }
  }

// Saved words come through here, so `text` may be anything.
pub fn Market.offers(self, text: Str) -> Bool { Word.of(text) is some(word) and @cart.has(word) }

// This is the only way to make a Market, so a puzzle that can't be solved is never shown.
pub fn Market.checked(take plan: Plan) -> Market? {
  claim (result is not none) == is_sound(old plan)
  claim if result is some(made) {
    identical(old plan, Plan {
      stalls: made.stalls,
      trains: made.trains,
      cart: made.cart,
      answers: made.answers,
    })
  }

  Plan { stalls, trains, cart, answers } = take plan
  if stalls.is_empty() or trains.is_empty() or answers.size != stalls.size { return none }
  for i in 1..trains.size {
    if trains[i - 1].width >= trains[i].width { return none }
  }

  for row, stall in stalls {
    answer = answers[row]
    if not cart.has(answer.word) or not stall.holds(answer) { return none }
    if not stall.survives_all(answer, trains) { return none }
    if answers[..row].any(earlier => earlier.word == answer.word) { return none }
  }

  Market { stalls, trains, cart, answers }
}
