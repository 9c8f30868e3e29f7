import ./words

test "every day makes a market" {
  for day in days { expect day.market() is not none }
}

test "a map gives the awnings, the rails and the answer" {
  market = days[2].market() else panic("day 3 has no market")
  expect market.stalls[0]
    == Stall { first: 0, last: 9, crossing: Crossing { rails: 4, lean: :right } }
  expect market.answers[0] == Placement { word: "market", start: 1 }
  expect market.cart == ["carrot", "market", "peanut", "subway"]
}

test "a spare word is no use on any of its day's stalls" {
  for day in days {
    market = day.market() else panic("{day.title} has no market")
    for word in day.spares {
      for stall in market.stalls {
        expect not stall.placements(word).any(laid => stall.survives_all(laid, market.trains))
      }
    }
  }
}

// The page offers every stall for a word that's in the hand.
test "each of a day's words fits on every stall" {
  for day in days {
    market = day.market() else panic("{day.title} has no market")
    for stall in market.stalls {
      for word in market.cart { expect not stall.placements(word).is_empty() }
    }
  }
}

// The dictionary is only complete for the stock.
test "the days use only words from the stock" {
  for day in days {
    market = day.market() else panic("{day.title} has no market")
    for word in market.cart { expect words.stock.has(word) }
  }
}
