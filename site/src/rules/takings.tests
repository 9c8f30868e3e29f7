import ./helpers { game_of_day }

// Lays these words from the top stall down.
fn day_with(day: Int, laid: [(Str, Int)]) -> Game {
  var game = game_of_day(day)
  for row, (word, start) in laid {
    if not game.lay(word, row, start) { panic("{word} doesn't fit") }
  }

  game
}

// Day 1 has three stalls, and its trains are one and two letters wide.
fn opening_day(laid: [(Str, Int)]) -> Game { day_with(1, laid) }

test "an empty market takes nothing" {
  game = opening_day([])
  expect from_day(game) == 0 and most_from_day(game.market) == 9 and stars(game) == 0
}

test "a stall that fails one train still trades for the next" {
  // SPOON reads SPON and then SON.
  game = opening_day([("spoon", 4)])
  expect game.market.trains.map(train => from_train(game, train)) == [0, 2]
}

test "a stall that trades for one train can still fail the next" {
  // SPOON reads SOON and then OON.
  game = opening_day([("spoon", 5)])
  expect game.market.trains.map(train => from_train(game, train)) == [1, 0]
}

fn score(laid: [(Str, Int)], day: Int = 1) -> (Int, Int) {
  game = day_with(day, laid)
  (from_day(game), stars(game))
}

test "stars are given at a half, three quarters and all of the takings" {
  expect score([("planet", 2), ("beard", 2)]) == (4, 0)
  expect score([("planet", 2), ("beard", 3)]) == (5, 1)
  expect score([("planet", 2), ("spoon", 4)]) == (6, 1)
  expect score([("planet", 2), ("spoon", 4), ("beard", 5)]) == (7, 2)
  expect score([("planet", 2), ("spoon", 4), ("beard", 3)]) == (9, 3)
}

test "exactly a half earns one star, and exactly three quarters earn two" {
  // Day 2 has 12 coins. CASTLE on the top stall only lasts as CASE, and GAMBLE only as GAME.
  expect score([("castle", 1), ("petal", 3)], day: 2) == (5, 0)
  expect score([("flour", 3), ("petal", 3)], day: 2) == (6, 1)
  expect score([("flour", 3), ("petal", 3), ("gamble", 2)], day: 2) == (8, 1)
  expect score([("flour", 3), ("petal", 3), ("castle", 2)], day: 2) == (9, 2)
}
