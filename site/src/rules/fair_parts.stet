// What fairs and prize fairs are both made with. Players have shared both kinds by their numbers,
// and their stars and rosettes are saved by them. So nothing here may change its answer, or the
// random numbers that it draws: that would change the fairs and the prize fairs alike.
import random { Rng }
import ./folding { Column, Placement, Train, Word }
import ./market { Stall, can_last, lasts_on }
import ./words

pub const stall_count = 5
pub const longest_word = 8

// The rails keep to these columns, which leaves room for a word on either side.
pub const leftmost_rails = 3
pub const rightmost_rails = 7

// Stet keeps `below`, `float` and `shuffle` the same from one release to the next, but doesn't
// promise that of `Rng.between` or `Rng.chance`. So this is built on `below`.
pub fn between(edit rng: Rng, low: Int, high: Int) -> Int { low + rng.below(high - low + 1) }

pub fn winding_rails(edit rng: Rng) -> List<Column> {
  claim result.size == stall_count
  claim every column in result { leftmost_rails <= column <= rightmost_rails }
  claim every row in 1..stall_count { (result[row] - result[row - 1]).abs() == 1 }

  var column: Column = between(edit rng, leftmost_rails + 1, rightmost_rails - 1)
  var step = if rng.float() < 0.5 { 1 } else { -1 }
  var rails = List<Column>()
  for _ in 0..stall_count {
    rails.push(column)
    if rng.float() < 0.35 { step = -step }
    if not leftmost_rails <= column + step <= rightmost_rails { step = -step }
    column += step
  }

  rails
}

// It's more fun to find a word that keeps both of its ends.
pub fn folds_neatly(stall: Stall, placement: Placement, train: Train) -> Bool {
  fold = placement.fold(stall.crossing.span(train))
  not fold.left.is_empty() and not fold.right.is_empty() and words.is_everyday(fold.reading())
}

fn tempts(stall: Stall, word: Word, train: Train) -> Bool {
  stall.placements(word).any(placement => folds_neatly(stall, placement, train))
}

// A good spare gets past the first train, but can't last the day on any stall.
pub fn is_red_herring(word: Word, stalls: [Stall], trains: [Train]) -> Bool {
  require trains.size > 0
  claim result
    == (not can_last(word, stalls, trains)
      and any stall in stalls { tempts(stall, word, trains[0]) })

  not stalls.any(stall => lasts_on(stall, word, trains))
    and stalls.any(stall => tempts(stall, word, trains[0]))
}
