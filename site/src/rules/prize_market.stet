// What makes a market hard enough for a prize fair.
import ./fair_parts { stall_count }
import ./finishes { is_finish }
import ./folding { Placement, Train, Word }
import ./market { Market, Stall, lasts_on }
import ./words

pub const cart_size = 9

// Every finish, whatever its folds, gives each stall the word of its answer.
pub spec fn has_one_solution(market: Market) -> Bool {
  every laid: List<Placement> {
    if is_finish(market, laid) {
      every row, placement in laid { placement.word == market.answers[row].word }
    }
  }
}

spec fn would_last_elsewhere(market: Market, row: Int) -> Bool {
  0 <= row < market.stalls.size and any other, stall in market.stalls {
    other != row and any placement in stall.placements(market.answers[row].word) {
      stall.survives_all(placement, market.trains)
    }
  }
}

spec fn tempts_somewhere(market: Market, word: Word) -> Bool {
  any stall in market.stalls {
    any placement in stall.placements(word) { stall.survives(placement, market.trains[0]) }
  }
}

spec fn needs_no_rare_fold(market: Market) -> Bool {
  every row, stall in market.stalls {
    every train in market.trains { words.is_everyday(stall.reading(market.answers[row], train)) }
  }
}

spec fn takes_thought(market: Market) -> Bool {
  rows = range_list(0, market.stalls.size)
  rows.count(row => would_last_elsewhere(market, row)) >= 2
    and rows.count(row => is_giveaway(market.stalls[row], market.answers[row].word, market.trains))
      <= 1
    and every word in market.cart {
      market.answers.any(answer => answer.word == word) or tempts_somewhere(market, word)
    }
}

pub spec fn is_prizeworthy(market: Market) -> Bool {
  market.stalls.size == 5
    and market.trains.size >= 2
    and market.cart.size == 9
    and market.cart.all_distinct(word => word)
    and has_one_solution(market)
    and needs_no_rare_fold(market)
    and takes_thought(market)
}

pub type PrizeMarket { pub readonly market: Market }
  claim is_prizeworthy(@market)

// This is the only way to make a PrizeMarket, so the search for one needs no proof.
pub fn PrizeMarket.checked(take market: Market) -> PrizeMarket? {
  claim (result is not none) == is_prizeworthy(old market)
  claim if result is some(made) { identical(made.market, old market) }

  if has_right_size(market) and is_fair_to_the_player(market) and is_hard(market) {
    PrizeMarket { market }
  } else {
    none
  }
}

fn has_right_size(market: Market) -> Bool {
  market.stalls.size == stall_count
    and market.trains.size >= 2
    and market.cart.size == cart_size
    and every i, word in market.cart { not market.cart[..i].has(word) }
}

// Whether the answers are the only way to share out the words, and need no rare fold.
fn is_fair_to_the_player(market: Market) -> Bool {
  claim result == (has_one_solution(market) and needs_no_rare_fold(market))

  for row, stall in market.stalls {
    if not has_everyday_folds(stall, market.answers[row], market.trains) { return false }
  }

  finishes.all(market).all(finish => uses_answers(market, finish))
}

fn uses_answers(market: Market, finish: [Placement]) -> Bool {
  require finish.size == market.answers.size

  every row, placement in finish { placement.word == market.answers[row].word }
}

fn is_hard(market: Market) -> Bool {
  claim result == takes_thought(market)

  var shared = 0, giveaways = 0
  for row in 0..market.stalls.size {
    if lasts_elsewhere(market, row) { shared += 1 }
    if is_giveaway(market.stalls[row], market.answers[row].word, market.trains) { giveaways += 1 }
  }

  shared >= 2 and giveaways <= 1 and market.cart.all(word => {
    market.answers.any(answer => answer.word == word) or gets_past_first_train(market, word)
  })
}

fn gets_past_first_train(market: Market, word: Word) -> Bool {
  claim result == tempts_somewhere(market, word)

  market.stalls.any(stall => {
    stall.placements(word).any(placement => stall.survives(placement, market.trains[0]))
  })
}

fn lasts_elsewhere(market: Market, row: Int) -> Bool {
  require 0 <= row < market.stalls.size
  claim result == would_last_elsewhere(market, row)

  for other, stall in market.stalls {
    if other != row and lasts_on(stall, market.answers[row].word, market.trains) { return true }
  }

  false
}

pub fn has_everyday_folds(stall: Stall, placement: Placement, trains: [Train]) -> Bool {
  trains.all(train => words.is_everyday(stall.reading(placement, train)))
}

// Whether a word is right where a click drops it.
pub fn is_giveaway(stall: Stall, word: Word, trains: [Train]) -> Bool {
  stall.nearest(word, stall.centered_start(word)) is some(dropped)
    and stall.survives_all(dropped, trains)
}
