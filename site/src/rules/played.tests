import ./helpers { game_of_day }

fn saved(best: Stars, word: Str) -> SavedMarket {
  SavedMarket { best, words: [SavedWord { word, row: 0, start: 3 }] }
}

test "a market that's taken in brings its words and keeps the better stars, and the rest stay" {
  var here = Progress {}, there = Progress {}
  here.markets["day 2"] = saved(3, "petal")
  there.markets["day 2"] = saved(1, "flour")
  here.markets["day 3"] = saved(1, "market")
  there.markets["day 3"] = SavedMarket { best: 2 }
  here.markets["fair 5"] = saved(1, "splat")
  there.markets["prize 5"] = saved(0, "terrace")

  here.take_in(there)
  expect here.markets.keys() == ["day 2", "day 3", "fair 5", "prize 5"]
  expect here.markets.values()
    == [saved(3, "flour"), SavedMarket { best: 2 }, saved(1, "splat"), saved(0, "terrace")]
}

test "a game's words are saved with their places, and make the same game again" {
  var game = game_of_day(2)
  expect game.lay("flour", 0, 3) and game.lay("castle", 2, 2)
  expect words_of(game) == [
    SavedWord { word: "flour", row: 0, start: 3 },
    SavedWord { word: "castle", row: 2, start: 2 },
  ]
  expect game_of(words_of(game), game.market) == game
}
