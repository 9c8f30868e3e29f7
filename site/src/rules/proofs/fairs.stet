// Why the search for a fair never runs out of words. `survey_stock` looks through the stock for
// words to fall back on, and the lemmas show that some of those are still there whatever was drawn.
// The page runs none of this.
part of fairs

// The rails turn back at their outermost columns, so a train only leans inward there.
const possible_crossings: List<Crossing> = [
  Crossing { rails: 3, lean: :right },
  Crossing { rails: 4, lean: :left },
  Crossing { rails: 4, lean: :right },
  Crossing { rails: 5, lean: :left },
  Crossing { rails: 5, lean: :right },
  Crossing { rails: 6, lean: :left },
  Crossing { rails: 6, lean: :right },
  Crossing { rails: 7, lean: :left },
]

// Each earlier stall uses up one word and one ending, so this many always leave one for the last.
const reserve_count = 2 * (stall_count - 1) + 1

spec fn are_reserves(found: [Placement], stall: Stall, trains: [Train]) -> Bool {
  found.all_distinct(it => it.word)
    and found.all_distinct(it => ending(stall, it, trains))
    and every placement in found {
      words.stock.has(placement.word) and is_neat(stall, placement, trains)
    }
}

// Answers for a stall, of which no two share a word or an ending.
fn reserves(stall: Stall, trains: [Train]) -> List<Placement> {
  require trains.size > 0
  claim are_reserves(result, stall, trains)

  var found = List<Placement>()
  for word in words.stock {
    invariant are_reserves(found, stall, trains)

    if found.size == reserve_count { break }
    placement = stall.placements(word).first_where(it => is_neat(stall, it, trains)) else continue
    last = ending(stall, placement, trains)
    if found.all(other => other.word != word and ending(stall, other, trains) != last) {
      found.push(placement)
    }
  }

  found
}

spec fn has_reserves(crossing: Crossing, trains: [Train]) -> Bool {
  any found: List<Placement> {
    found.size == reserve_count and are_reserves(found, whole_row(crossing), trains)
  }
}

// Whether a stall is one that `trimmed` could leave.
fn is_fair_stall(stall: Stall) -> Bool {
  possible_crossings.has(stall.crossing)
    and stall.last - stall.first + 1 >= longest_word
    and stall.first <= stall.crossing.rails - 2
    and stall.crossing.rails + 2 <= stall.last
}

// Whether a word is a red herring in any fair that has this stall, whatever its others are.
fn is_sure_spare(word: Word, stall: Stall, trains: [Train]) -> Bool {
  trains.size > 0
    and is_red_herring(word, [stall], trains)
    and possible_crossings.all(other => not lasts_on(whole_row(other), word, trains))
}

fn sure_spares(stall: Stall, trains: [Train]) -> List<Word> {
  claim result.all_distinct(word => word)
  claim every word in result { words.stock.has(word) and is_sure_spare(word, stall, trains) }
  claim never panics

  var found = List<Word>()
  for word in words.stock {
    // The list stays small, so the search is sure to return.
    invariant found.size <= spare_count

    if found.size == spare_count { break }
    if not found.has(word) and is_sure_spare(word, stall, trains) { found.push(word) }
  }

  found
}

fn has_spares(stall: Stall, trains: [Train]) -> Bool {
  sure_spares(stall, trains).size == spare_count
}

spec fn is_enough_for(crossing: Crossing, trains: [Train]) -> Bool {
  trains.size > 0 and has_reserves(crossing, trains) and every stall: Stall {
    if stall.crossing == crossing and is_fair_stall(stall) { has_spares(stall, trains) }
  }
}

spec fn is_stock_enough() -> Bool {
  opaque
  words.stock.all_distinct(word => word) and every trains in timetables {
    every crossing in possible_crossings { is_enough_for(crossing, trains) }
  }
}

// A proof can't work through hundreds of words, so a test runs this.
fn survey_stock() -> Bool {
  claim if result { is_stock_enough() }

  Set.of(words.stock).size == words.stock.size
    and timetables.all(trains => possible_crossings.all(crossing => survey(crossing, trains)))
}

fn survey(crossing: Crossing, trains: [Train]) -> Bool {
  require trains.size > 0
  claim if result { is_enough_for(crossing, trains) }

  for first in 0..column_count {
    for last in 0..column_count {
      stall = Stall { first, last, crossing }
      if is_fair_stall(stall) and not has_spares(stall, trains) { return false }
    }
  }

  reserves(whole_row(crossing), trains).size == reserve_count
}

proof fn an_answer_is_left(
  crossing: Crossing,
  trains: List<Train>,
  used: [Placement],
  endings: Set<Text>,
) {
  require is_stock_enough() and timetables.has(trains) and possible_crossings.has(crossing)
  require used.size < stall_count and endings.size < stall_count
  claim any placement: Placement {
    words.stock.has(placement.word)
      and not used.any(it => it.word == placement.word)
      and is_neat(whole_row(crossing), placement, trains)
      and not endings.has(ending(whole_row(crossing), placement, trains))
  }

  unfold is_stock_enough()
  prove is_enough_for(crossing, trains)
  stall = whole_row(crossing)
  prove every found: List<Placement> {
    if found.size == reserve_count and are_reserves(found, stall, trains) {
      any placement in found {
        not used.any(it => it.word == placement.word)
          and not endings.has(ending(stall, placement, trains))
      }
    }
  } by {
    taken = used.map(it => it.word)
    few_are_taken(found.map(it => it.word), taken)
    few_are_taken(found.map(it => ending(stall, it, trains)), endings.keys())
    prove found.count(it => not taken.has(it.word)) >= stall_count
    prove found.count(it => not endings.keys().has(ending(stall, it, trains))) >= stall_count
    counts_overlap(
      found,
      it => not taken.has(it.word),
      it => not endings.keys().has(ending(stall, it, trains)),
    )
  }
}

// If the items all differ, each one that's taken rules out one of them at most.
proof fn few_are_taken<T: Exact>(items: [T], taken: [T]) {
  require items.all_distinct(it => it)
  claim items.count(it => not taken.has(it)) >= items.size - taken.size

  pigeonhole(items.filter(it => taken.has(it)), it => it, taken)
}

// Whether these are stalls of a fair, each with a neat answer of its own.
spec fn is_laid_out(stalls: [Stall], trains: [Train], answers: [Placement]) -> Bool {
  answers.size == stalls.size
    and answers.all_distinct(it => it.word)
    and every row, stall in stalls {
      is_fair_stall(stall) and is_neat(stall, answers[row], trains)
    }
}

spec fn is_rest_of_stock(stock: [Word], answers: [Placement]) -> Bool {
  every word: Word {
    stock.has(word) == (words.stock.has(word) and not answers.any(it => it.word == word))
  }
}

proof fn neat_answers_last(stalls: [Stall], trains: [Train], answers: [Placement]) {
  require is_laid_out(stalls, trains, answers)
  claim every row, stall in stalls {
    stall.holds(answers[row])
      and stall.survives_all(answers[row], trains)
      and can_last(answers[row].word, stalls, trains)
  }

  claim every row, stall in stalls {
    every train in trains { words.is_everyday(stall.reading(answers[row], train)) }
  }
}

// A stall only has fewer awnings than its whole row, so it offers no new way to last.
proof fn a_sure_spare_is_a_red_herring(word: Word, stalls: [Stall], trains: [Train]) {
  require trains.size > 0 and stalls.size > 0 and every stall in stalls { is_fair_stall(stall) }
  require is_sure_spare(word, stalls[0], trains)
  claim is_red_herring(word, stalls, trains)

  prove every stall in stalls { not lasts_on(stall, word, trains) } by {
    trimming_helps_no_word(word, stall, trains)
  }
}

proof fn trimming_helps_no_word(word: Word, stall: Stall, trains: [Train]) {
  require not lasts_on(whole_row(stall.crossing), word, trains)
  claim not lasts_on(stall, word, trains)
}

// The top stall's sure spares can't last, so no stall has taken them for its answer.
proof fn spares_are_left(
  stalls: [Stall],
  trains: List<Train>,
  answers: [Placement],
  stock: [Word],
) {
  require is_stock_enough() and timetables.has(trains) and stalls.size > 0
  require is_laid_out(stalls, trains, answers) and is_rest_of_stock(stock, answers)
  claim stock.count(word => is_red_herring(word, stalls, trains)) >= spare_count

  unfold is_stock_enough()
  top = stalls[0]
  prove is_fair_stall(top) and is_enough_for(top.crossing, trains)
  prove has_spares(top, trains)
  neat_answers_last(stalls, trains, answers)
  sure = sure_spares(top, trains)
  found = stock.filter(word => is_red_herring(word, stalls, trains))
  prove every word in sure { found.has(word) } by {
    a_sure_spare_is_a_red_herring(word, stalls, trains)
    prove not can_last(word, stalls, trains)
    prove stock.has(word)
  }

  prove sure.size >= spare_count
  pigeonhole(sure, word => word, found)
  prove found.size >= spare_count
}

proof fn filter_keeps_distinct<T: Exact>(items: [T], is_kept: fn(T) -> Bool) {
  claim if items.all_distinct(it => it) { items.filter(is_kept).all_distinct(it => it) }
}
