import ./helpers { digest, plain_reading }

fn plainly_lasts(fair: Market, word: Word) -> Bool {
  fair.stalls.any(stall => {
    stall.placements(word).any(placement => {
      fair.trains.all(train => words.is_word(plain_reading(stall, placement, train)))
    })
  })
}

fn check_fair(number: Int) {
  fair = market(number) else panic("fair {number} has no market")
  expect fair.stalls.size == 5 and Set.of(fair.cart).size == 7
  expect fair.cart.count(word => plainly_lasts(fair, word)) == 5
  for row, stall in fair.stalls {
    for train in fair.trains {
      expect words.is_everyday(plain_reading(stall, fair.answers[row], train))
      span = stall.crossing.span(train)
      expect stall.first <= span.first and span.end - 1 <= stall.last
    }

    for word in fair.cart { expect not stall.placements(word).is_empty() }
    if row > 0 {
      expect (stall.crossing.rails - fair.stalls[row - 1].crossing.rails).abs() == 1
    }
  }
}

test "any number makes a fair that everyday words can solve" (number: Int) { check_fair(number) }

test "five of the seven words can last the day in each of the first 300 fairs" {
  set_time_limit(120s)
  for number in 1..=300 { check_fair(number) }
}

test "every date in 2027 makes a fair" {
  set_time_limit(120s)
  for month in 1..=12 {
    for day in 1..=31 { check_fair(20270000 + month * 100 + day) }
  }
}

test "a number always makes the same fair, and the next one makes another" {
  expect market(7) == market(7)
  expect market(7) != market(8)
}

// All that a player sees of a fair, and its answers. The stalls are drawn as a day's map is.
fn drawing(number: Int) -> List<Text> {
  fair = market(number) else panic("fair {number} has no market")
  var lines: List<Text> = [fair.trains.map(train => train.name).join(" "), fair.cart.join(" ")]
  for row, stall in fair.stalls {
    answer = fair.answers[row]
    var line = " ".repeat(stall.first) + ".".repeat(answer.start - stall.first)
    for i, letter in answer.word.bytes {
      line.push(
        if answer.start + i == stall.crossing.rails { letter.upper_ascii() } else { letter }
      )
    }

    line.add(".".repeat(stall.last + 1 - line.size))
    lines.push("{line.pad_end(column_count)} {stall.crossing.lean.name}")
  }

  lines
}

// Players have shared fairs by their numbers, and their stars are saved by them. So if one of the
// next three tests fails, undo the change, and don't copy the new answer into it.
test "the fair of 9 January 2027 is as it was that day" {
  expect drawing(20270109) == [
    "milk local",
    "browsers burst garble mopeds pastels retread splat",
    "   ..sPlat. right",
    "   mopeDs.. left",
    "   .buRst.. right",
    "..pasteLs.. left",
    "  ..gaRble  right",
  ]
}

test "every number gives the fair that it always has" {
  set_time_limit(120s)
  var small = List<Text>(), dated = List<Text>()
  for number in 0..=300 { small.append(drawing(number)) }
  for day in 1..=31 { dated.append(drawing(20270100 + day)) }
  largest = drawing(99_999) + drawing(Int.max_value())
  expect [small, dated, largest].map(lines => digest(lines.join("\n")))
    == ["5dad0ff44b5ca613", "2e83a4a32f801514", "e84f9436b286a042"]
}

const stock_text: Str = embed "words/stock.txt"
const everyday_text: Str = embed "words/everyday.txt"
const rare_text: Str = embed "words/rare.txt"

// One more word could change just a few fairs, and none of those above.
test "fairs are made from the words that they always were" {
  word_lists = [stock_text, everyday_text, rare_text]
  expect word_lists.map(list => digest(list.words().list().join(" ")))
    == ["4987b7609a461bab", "e4ee93c63d5b129c", "0daea8a269e74c20"]
}

// The rails turn back at their outermost columns, so a train only leans inward there.
fn seen_crossings() -> Set<Crossing> {
  var found = Set<Crossing>()
  for number in 0..200 {
    var rng = random.new(number)
    for crossing in track.crossings(winding_rails(edit rng)) { found.add(crossing) }
  }

  found
}

// Each earlier stall uses up one word and one ending, so nine choices always leave one for the
// last.
test "each timetable has enough words, wherever the rails are" {
  crossings = seen_crossings()
  expect crossings == Set.of(possible_crossings)
  for trains in timetables {
    for crossing in crossings {
      stall = Stall { first: 0, last: column_count - 1, crossing }
      var stock = copy words.stock, endings = Set<Text>()
      for _ in 0..2 * stall_count - 1 {
        answer = find_answer(stall, trains, stock, endings) else panic("the words ran out")
        endings.add(ending(stall, answer, trains))
        stock.retain(word => word != answer.word)
      }
    }
  }
}

// The proof that every number makes a fair rests on this, which tries every case.
test "the stock has answers and spares to fall back on, whatever is drawn" {
  set_time_limit(120s)
  expect survey_stock()
}
