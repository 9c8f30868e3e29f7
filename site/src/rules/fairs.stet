// Fairs are markets that are made up from a number, so there's no end to them, and a friend who has
// the number gets the same one.
import random { Rng }
import ./fair_parts {
  between, folds_neatly, is_red_herring, leftmost_rails, longest_word, rightmost_rails, stall_count,
  winding_rails,
}
import ./folding { Crossing, Placement, Train, Word, column_count }
import ./market { Market, Plan, Stall, can_last, lasts_on }
import ./track
import ./words

part proofs/fairs

const spare_count = 2

// Each of these has enough everyday words that fairs don't keep repeating them.
const timetables: List<List<Train>> = [
  [:milk, :local],
  [:milk, :timber],
  [:local, :timber],
  [:local, :circus],
  [:milk, :local, :timber],
  [:local, :timber, :circus],
]

// The search only proposes a plan, and `Market.checked` decides whether it can be solved.
pub fn market(number: Int) -> Market? {
  // Every number makes a fair of seven words. A test checks the condition, by `survey_stock`.
  claim if is_stock_enough() {
    result is some(fair) and fair.cart.size == 7 and fair.cart.all_distinct(word => word)
  }

  claim never panics
  claim terminates

  // The page says that five of the cart's words can last the day.
  claim if result is some(fair) {
    fair.stalls.size == 5 and fair.cart.count(word => can_last(word, fair.stalls, fair.trains)) == 5
  }

  // Its answers fold to everyday words.
  claim if result is some(fair) {
    every row, stall in fair.stalls {
      every train in fair.trains { words.is_everyday(stall.reading(fair.answers[row], train)) }
    }
  }

  var rng = random.new(number)
  trains = timetables[rng.below(timetables.size)]
  var stock = copy words.stock
  rng.shuffle(edit stock)
  proof if is_stock_enough() {
    unfold is_stock_enough()
    permutation_distinct(words.stock, stock, word => word)
  }

  var stalls = List<Stall>(), answers = List<Placement>(), endings = Set<Text>()
  for row, crossing in track.crossings(winding_rails(edit rng)) {
    invariant stalls.size == row and endings.size <= row
    invariant is_laid_out(stalls, trains, answers) and is_rest_of_stock(stock, answers)
    invariant if is_stock_enough() { stock.all_distinct(word => word) }

    prove possible_crossings.has(crossing)
    proof if is_stock_enough() { an_answer_is_left(crossing, trains, answers, endings) }
    stall = whole_row(crossing)
    answer = try find_answer(stall, trains, stock, endings)
    endings.add(ending(stall, answer, trains))
    proof filter_keeps_distinct(stock, word => word != answer.word)
    stock.retain(word => word != answer.word)
    stalls.push(trimmed(stall, answer, edit rng))
    answers.push(answer)
  }

  cart = load_cart(stalls, trains, answers, stock)
  proof neat_answers_last(stalls, trains, answers)
  Market.checked(Plan { stalls, trains, cart, answers })
}

fn load_cart(
  stalls: [Stall],
  trains: List<Train>,
  answers: [Placement],
  stock: [Word],
) -> List<Word> {
  proved require timetables.has(trains) and stalls.size == stall_count
  proved require is_laid_out(stalls, trains, answers) and is_rest_of_stock(stock, answers)
  claim every answer in answers { result.has(answer.word) }
  claim result.count(word => can_last(word, stalls, trains)) == stall_count
  claim if is_stock_enough() and stock.all_distinct(word => word) {
    result.size == stall_count + spare_count and result.all_distinct(word => word)
  }

  needed = answers.map(answer => answer.word)
  spares = find_spares(stalls, trains, stock)
  proof {
    prove needed.count(word => can_last(word, stalls, trains)) == stall_count
    count_join(needed, spares, word => can_last(word, stalls, trains))
    if is_stock_enough() and stock.all_distinct(word => word) {
      spares_are_left(stalls, trains, answers, stock)
      prove spares.size == spare_count and spares.all_distinct(word => word)
      prove (needed + spares).all_distinct(word => word)
    }
  }

  loaded = needed + spares
  proof permutation_distinct(loaded, loaded.sorted(), word => word)
  loaded.sorted()
}

fn whole_row(crossing: Crossing) -> Stall { Stall { first: 0, last: column_count - 1, crossing } }

// What the day's last train leaves of a word.
fn ending(stall: Stall, placement: Placement, trains: [Train]) -> Text {
  require trains.size > 0

  stall.reading(placement, trains[trains.size - 1])
}

fn is_neat(stall: Stall, placement: Placement, trains: [Train]) -> Bool {
  stall.holds(placement) and trains.all(train => folds_neatly(stall, placement, train))
}

// Two answers never have the same ending, as BAILED and BAWLED would.
fn find_answer(stall: Stall, trains: [Train], stock: [Word], endings: Set<Text>) -> Placement? {
  require trains.size > 0
  claim match result {
    some(found) => stock.has(found.word) and is_neat(stall, found, trains)
    none => every placement: Placement {
      if stock.has(placement.word) and is_neat(stall, placement, trains) {
        endings.has(ending(stall, placement, trains))
      }
    }
  }

  for word in stock {
    for placement in stall.placements(word) {
      if is_neat(stall, placement, trains) and not endings.has(ending(stall, placement, trains)) {
        return placement
      }
    }
  }

  none
}

// Takes a few awnings off the ends, but leaves the answer's, and room for the longest word.
fn trimmed(stall: Stall, answer: Placement, edit rng: Rng) -> Stall {
  require stall == whole_row(stall.crossing) and stall.holds(answer)
  require leftmost_rails <= stall.crossing.rails <= rightmost_rails
  claim result.crossing == stall.crossing and result.holds(answer)
  claim result.last - result.first + 1 >= longest_word
  claim result.first <= stall.crossing.rails - 2 and stall.crossing.rails + 2 <= result.last

  spare_awnings = column_count - longest_word
  room_on_right = column_count - answer.start - answer.word.size
  from_left =
    between(edit rng, 0, min(answer.start, stall.crossing.rails - 2).clamp(0, spare_awnings))
  most_from_right = min(room_on_right, stall.last - stall.crossing.rails - 2)
  from_right = between(edit rng, 0, min(most_from_right, spare_awnings - from_left))
  Stall { ..stall, first: from_left, last: stall.last - from_right }
}

fn find_spares(stalls: [Stall], trains: [Train], stock: [Word]) -> List<Word> {
  require trains.size > 0
  spec red_herrings = stock.filter(word => is_red_herring(word, stalls, trains))
  claim result == red_herrings[..min(spare_count, red_herrings.size)]
  claim every word in result { stock.has(word) and not can_last(word, stalls, trains) }

  var spares = List<Word>()
  for word in stock {
    if spares.size == spare_count { break }
    if is_red_herring(word, stalls, trains) { spares.push(word) }
  }

  spares
}
