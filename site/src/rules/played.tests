fn market(best: Stars, word: Str) -> SavedMarket {
  SavedMarket { best, words: [SavedWord { word, row: 0, start: 3 }] }
}

test "a market that's taken in brings its words and keeps the better stars, and the rest stay" {
  var here = Progress {}, there = Progress {}
  here.markets["day 2"] = market(3, "petal")
  there.markets["day 2"] = market(1, "flour")
  here.markets["day 3"] = market(1, "market")
  there.markets["day 3"] = SavedMarket { best: 2 }
  here.markets["fair 5"] = market(1, "splat")
  there.markets["prize 5"] = market(0, "terrace")

  here.take_in(there)
  expect here.markets.keys() == ["day 2", "day 3", "fair 5", "prize 5"]
  expect here.markets.values()
    == [market(3, "flour"), SavedMarket { best: 2 }, market(1, "splat"), market(0, "terrace")]
}
