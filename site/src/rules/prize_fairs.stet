// Prize fairs are made up from a number, as fairs are. Few layouts have just one solution, so the
// search goes on drawing new ones until `PrizeMarket.checked` takes one.
import random { Rng }
import ./fair_parts { between, folds_neatly, is_red_herring, longest_word, winding_rails }
import ./folding { Crossing, Placement, Train, Word, column_count }
import ./market { Market, Plan, Stall, lasts_on }
import ./prize_market { PrizeMarket, has_everyday_folds, is_giveaway, is_prizeworthy }
import ./track
import ./words

// The first two are here twice, because they have the most words to draw on.
const timetables: List<List<Train>> = [
  [:milk, :local],
  [:milk, :local],
  [:local, :timber],
  [:local, :timber],
  [:milk, :circus],
  [:milk, :local, :timber],
  [:local, :timber, :circus],
]

// A layout that this many words can't fill is better given up than searched any further.
const words_a_draw = 200

// At least one draw in twenty is taken, so it's most unlikely that any number needs this many.
const most_draws = 1000

// The build makes prize fair 0, so there's always that one to fall back on.
const has_standby: Bool = search(0) is not none
claim has_standby

pub fn market(number: Int) -> Market {
  claim is_prizeworthy(result)
  claim terminates
  claim never panics except [no_standby]

  (search(number) else search(0) else no_standby()).market
}

// `has_standby` rules this out.
fn no_standby() -> never { panic("prize fair 0 wasn't found") }

fn search(number: Int) -> PrizeMarket? {
  // The fair with this number is drawn from stream 0.
  var rng = random.stream(number, 1)
  trains = timetables[rng.below(timetables.size)]
  for _ in 0..most_draws {
    if draw(trains, edit rng) is some(found) { return found }
  }

  none
}

fn draw(trains: List<Train>, edit rng: Rng) -> PrizeMarket? {
  require trains.size > 0

  var stalls = List<Stall>()
  for crossing in track.crossings(winding_rails(edit rng)) {
    stall = narrow_stall(crossing, edit rng)
    if stalls.any(other => are_alike(stall, other)) { return none }
    stalls.push(stall)
  }

  stock = rng.sample(words.stock, words_a_draw)
  answers = try find_answers(stalls, trains, stock)
  var cart = answers.map(answer => answer.word)
  for word in stock {
    if cart.size == prize_market.cart_size { break }
    if is_red_herring(word, stalls, trains) { cart.push(word) }
  }

  PrizeMarket.checked(try Market.checked(Plan { stalls, trains, cart: cart.sorted(), answers }))
}

// A stall has room for any word, with two awnings on each side of the rails, and little more. It's
// the lack of room that keeps one stall's word from lasting on the next.
fn narrow_stall(crossing: Crossing, edit rng: Rng) -> Stall {
  require 2 <= crossing.rails < column_count - 2

  width = between(edit rng, longest_word, longest_word + 1)
  leftmost = max(0, crossing.rails + 3 - width)
  first = between(edit rng, leftmost, min(crossing.rails - 2, column_count - width))
  Stall { first, last: first + width - 1, crossing }
}

// Two such stalls could always swap their words.
fn are_alike(one: Stall, other: Stall) -> Bool {
  one.crossing.lean == other.crossing.lean
    and one.crossing.rails - one.first == other.crossing.rails - other.first
    and one.last - one.crossing.rails == other.last - other.crossing.rails
}

// A stall's answer, and the other stalls that its word would last on.
data Choice { answer: Placement, elsewhere: List<Int> }

// Gives each word in turn to the first bare stall that it suits.
fn find_answers(stalls: [Stall], trains: [Train], stock: [Word]) -> List<Placement>? {
  require trains.size > 0

  var chosen: List<Choice?> = List.filled(stalls.size, none), has_giveaway = false
  for word in stock {
    for row, stall in stalls {
      if chosen[row] is not none { continue }
      answer = good_fold(stall, word, trains) else continue
      is_easy = is_giveaway(stall, word, trains)
      if is_easy and has_giveaway { continue }
      elsewhere = other_rows_for(word, row, stalls, trains)
      if could_change_round(chosen, row, elsewhere) { continue }
      chosen[row] = Choice { answer, elsewhere }
      has_giveaway = has_giveaway or is_easy
      break
    }

    if chosen.all(choice => choice is not none) { return chosen.filter_map(it => it?.answer) }
  }

  none
}

// Too few words keep both of their ends all day, so it's only asked of the first train.
fn good_fold(stall: Stall, word: Word, trains: [Train]) -> Placement? {
  require trains.size > 0

  stall.placements(word).first_where(placement => {
    folds_neatly(stall, placement, trains[0]) and has_everyday_folds(stall, placement, trains)
  })
}

fn other_rows_for(word: Word, own_row: Int, stalls: [Stall], trains: [Train]) -> List<Int> {
  var rows = List<Int>()
  for row, stall in stalls {
    if row != own_row and lasts_on(stall, word, trains) { rows.push(row) }
  }

  rows
}

// Whether a word could leave `row` for one of the stalls `elsewhere`, whose word moves on in turn,
// until one ends up on `row`. That would be a second solution.
fn could_change_round(chosen: [Choice?], row: Int, elsewhere: [Int]) -> Bool {
  var reached = Set.of(elsewhere)
  for _ in chosen {
    for other, choice in chosen {
      if reached.has(other) and choice is some(it) {
        for next in it.elsewhere { reached.add(next) }
      }
    }
  }

  reached.has(row)
}
