// A finish gives each stall a word that trades all day. A market's answers are one finish, but most
// markets have others.
import ./folding { Placement }
import ./market { Market }

spec fn lasts(market: Market, row: Int, placement: Placement) -> Bool {
  market.cart.has(placement.word)
    and market.stalls[row].holds(placement)
    and market.stalls[row].survives_all(placement, market.trains)
}

// Whether these are different words that last the day on the top `count` stalls.
spec fn fills(market: Market, count: Int, laid: [Placement]) -> Bool {
  laid.size == count and every row, placement in laid {
    lasts(market, row, placement)
      and every earlier in 0..row { laid[earlier].word != placement.word }
  }
}

pub spec fn is_finish(market: Market, laid: [Placement]) -> Bool {
  fills(market, market.stalls.size, laid)
}

pub fn all(market: Market) -> List<List<Placement>> {
  claim every laid: List<Placement> { result.has(laid) == is_finish(market, laid) }

  var ways: List<List<Placement>> = [[]]
  for row in 0..market.stalls.size {
    // `ways` has every way to fill the stalls above this one, and nothing else.
    invariant every laid: List<Placement> { ways.has(laid) == fills(market, row, laid) }

    ways = extended(ways, lasting_placements(market, row))
  }

  ways
}

fn lasting_placements(market: Market, row: Int) -> List<Placement> {
  require 0 <= row < market.stalls.size
  claim every placement: Placement { result.has(placement) == lasts(market, row, placement) }

  stall = market.stalls[row]
  market.cart
    .flat_map(word => stall.placements(word))
    .filter(placement => stall.survives_all(placement, market.trains))
}

// Goes on from each way with each choice whose word it hasn't used.
fn extended(ways: [List<Placement>], choices: [Placement]) -> List<List<Placement>> {
  claim every laid: List<Placement> {
    result.has(laid)
      == (laid.last() is some(last)
        and ways.has(laid[..laid.size - 1].list())
        and choices.has(last)
        and laid[..laid.size - 1].all(other => other.word != last.word))
  }

  var found = List<List<Placement>>()
  for way in ways {
    for choice in choices {
      if way.all(other => other.word != choice.word) { found.push(way + [choice]) }
    }
  }

  found
}
