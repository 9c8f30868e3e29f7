// What makes a market hard enough for a prize fair.
import ./finishes { is_finish }
import ./folding { Placement, Train, Word }
import ./market { Market, Stall, can_last }
import ./words

pub const cart_size = 9

// Every finish, whatever its folds, gives each stall the word of its answer.
pub spec fn has_one_solution(market: Market) -> Bool {
  every laid: List<Placement> {
    if is_finish(market, laid) {
      every row, placement in laid { placement.word == market.answers[row].word }
    }
  }
}

spec fn would_last_elsewhere(market: Market, row: Int) -> Bool {
  any other, stall in market.stalls {
    other != row and can_last(market.answers[row].word, [stall], market.trains)
  }
}

spec fn tempts_somewhere(market: Market, word: Word) -> Bool {
  any stall in market.stalls { can_last(word, [stall], market.trains[..1]) }
}

pub spec fn is_prizeworthy(market: Market) -> Bool {
  rows = range_list(0, market.stalls.size)
  market.stalls.size == 5
    and market.trains.size >= 2
    and market.cart.size == 9
    and market.cart.all_distinct(word => word)
    and has_one_solution(market)
    and (every row, stall in market.stalls {
      every train in market.trains { words.is_everyday(stall.reading(market.answers[row], train)) }
    })
    and rows.count(row => would_last_elsewhere(market, row)) >= 2
    and rows.count(row => is_giveaway(market.stalls[row], market.answers[row].word, market.trains))
      <= 1
    and every word in market.cart {
      market.answers.any(answer => answer.word == word) or tempts_somewhere(market, word)
    }
}

pub type PrizeMarket { pub readonly market: Market }
  claim is_prizeworthy(@market)

// This is the only way to make a PrizeMarket, so the search for one needs no proof.
pub fn PrizeMarket.checked(take market: Market) -> PrizeMarket? {
  claim (result is not none) == is_prizeworthy(old market)
  claim if result is some(made) { identical(made.market, old market) }

  if has_right_size(market) and is_fair_to_the_player(market) and is_hard(market) {
    PrizeMarket { market }
  } else {
    none
  }
}

fn has_right_size(market: Market) -> Bool {
  market.stalls.size == 5
    and market.trains.size >= 2
    and market.cart.size == cart_size
    and Set.of(market.cart).size == cart_size
}

// Whether the answers are the only way to share out the words, and need no rare fold.
fn is_fair_to_the_player(market: Market) -> Bool {
  for row, stall in market.stalls {
    if not is_everyday(stall, market.answers[row], market.trains) { return false }
  }

  for finish in finishes.all(market) {
    for row, placement in finish {
      if placement.word != market.answers[row].word { return false }
    }
  }

  true
}

fn is_hard(market: Market) -> Bool {
  var shared = 0, giveaways = 0
  for row, answer in market.answers {
    if lasts_elsewhere(market, row) { shared += 1 }
    if is_giveaway(market.stalls[row], answer.word, market.trains) { giveaways += 1 }
  }

  shared >= 2 and giveaways <= 1 and market.cart.all(word => {
    market.answers.any(answer => answer.word == word)
      or market.stalls.any(stall => lasts_on(stall, word, market.trains[..1]))
  })
}

fn lasts_elsewhere(market: Market, row: Int) -> Bool {
  require 0 <= row < market.stalls.size
  claim result == would_last_elsewhere(market, row)

  for other, stall in market.stalls {
    if other != row and lasts_on(stall, market.answers[row].word, market.trains) { return true }
  }

  false
}

pub fn lasts_on(stall: Stall, word: Word, trains: [Train]) -> Bool {
  claim result == can_last(word, [stall], trains)

  stall.placements(word).any(placement => stall.survives_all(placement, trains))
}

pub fn is_everyday(stall: Stall, placement: Placement, trains: [Train]) -> Bool {
  trains.all(train => words.is_everyday(stall.reading(placement, train)))
}

// Whether a word is right where a click drops it, which is with its middle over the rails.
pub fn is_giveaway(stall: Stall, word: Word, trains: [Train]) -> Bool {
  stall.nearest(word, stall.crossing.rails - word.size / 2) is some(dropped)
    and stall.survives_all(dropped, trains)
}
