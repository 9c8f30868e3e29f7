// Why the search for a fair never runs out of words. The build looks through the stock for words to
// fall back on, and the lemmas show that some of those are still there whatever was drawn. None of
// this is in the page.
part of fairs

// The rails turn back at their outermost columns, so a train only leans inward there.
const possible_crossings: List<Crossing> = [
  Crossing { rails: 3, lean: :right },
  Crossing { rails: 4, lean: :left },
  Crossing { rails: 4, lean: :right },
  Crossing { rails: 5, lean: :left },
  Crossing { rails: 5, lean: :right },
  Crossing { rails: 6, lean: :left },
  Crossing { rails: 6, lean: :right },
  Crossing { rails: 7, lean: :left },
]

// Each earlier stall uses up one word and one ending, so this many always leave one for the last.
const reserve_count = 2 * (stall_count - 1) + 1

spec fn are_reserves(found: [Placement], stall: Stall, trains: [Train]) -> Bool {
  found.all_distinct(it => it.word)
    and found.all_distinct(it => ending(stall, it, trains))
    and every placement in found {
      words.stock.has(placement.word) and is_neat(stall, placement, trains)
    }
}

// Answers for a stall, of which no two share a word or an ending.
fn reserves(stall: Stall, trains: [Train]) -> List<Placement> {
  require trains.size > 0
  claim are_reserves(result, stall, trains)

  var found = List<Placement>()
  for word in words.stock {
    invariant are_reserves(found, stall, trains)

    if found.size == reserve_count { break }
    placement = stall.placements(word).first_where(it => is_neat(stall, it, trains)) else continue
    last = ending(stall, placement, trains)
    if found.all(other => other.word != word and ending(stall, other, trains) != last) {
      found.push(placement)
    }
  }

  found
}

spec fn has_reserves(crossing: Crossing, trains: [Train]) -> Bool {
  any found: List<Placement> {
    found.size == reserve_count and are_reserves(found, whole_row(crossing), trains)
  }
}

spec fn is_stock_enough() -> Bool {
  every trains in timetables {
    every crossing in possible_crossings { has_reserves(crossing, trains) }
  }
}

fn survey_stock() -> Bool {
  claim if result { is_stock_enough() }

  for trains in timetables {
    for crossing in possible_crossings {
      if reserves(whole_row(crossing), trains).size != reserve_count { return false }
    }
  }

  true
}

// A proof can't work through 721 words, so the build does.
const has_passed_survey: Bool = survey_stock()
claim has_passed_survey

proof fn an_answer_is_left(
  crossing: Crossing,
  trains: List<Train>,
  used: [Placement],
  endings: Set<Text>,
) {
  require trains.size > 0 and has_reserves(crossing, trains)
  require used.size < stall_count and endings.size < stall_count
  claim any placement: Placement {
    words.stock.has(placement.word)
      and not used.any(it => it.word == placement.word)
      and is_neat(whole_row(crossing), placement, trains)
      and not endings.has(ending(whole_row(crossing), placement, trains))
  }

  stall = whole_row(crossing)
  prove every found: List<Placement> {
    if found.size == reserve_count and are_reserves(found, stall, trains) {
      any placement in found {
        not used.any(it => it.word == placement.word)
          and not endings.has(ending(stall, placement, trains))
      }
    }
  } by {
    taken = used.map(it => it.word)
    few_are_taken(found.map(it => it.word), taken)
    few_are_taken(found.map(it => ending(stall, it, trains)), endings.keys())
    prove found.count(it => not taken.has(it.word)) >= stall_count
    prove found.count(it => not endings.keys().has(ending(stall, it, trains))) >= stall_count
    counts_overlap(
      found,
      it => not taken.has(it.word),
      it => not endings.keys().has(ending(stall, it, trains)),
    )
  }
}

// If the items all differ, each one that's taken rules out one of them at most.
proof fn few_are_taken<T: Exact>(items: [T], taken: [T]) {
  require items.all_distinct(it => it)
  claim items.count(it => not taken.has(it)) >= items.size - taken.size

  pigeonhole(items.filter(it => taken.has(it)), it => it, taken)
}
