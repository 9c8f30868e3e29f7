// A finish gives each stall a word that trades all day. A market's answers are one finish, but most
// markets have others.
import ./folding { Placement }
import ./market { Market }

spec fn lasts(market: Market, row: Int, placement: Placement) -> Bool {
  market.cart.has(placement.word)
    and market.stalls[row].holds(placement)
    and market.stalls[row].survives_all(placement, market.trains)
}

// Whether these are different words that last the day on the top `count` stalls.
spec fn fills(market: Market, count: Int, laid: [Placement]) -> Bool {
  laid.size == count and every row, placement in laid {
    lasts(market, row, placement)
      and every earlier in 0..row { laid[earlier].word != placement.word }
  }
}

pub spec fn is_finish(market: Market, laid: [Placement]) -> Bool {
  fills(market, market.stalls.size, laid)
}
