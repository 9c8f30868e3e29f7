import ./days { days }

fn game_of_day(index: Int) -> Game { Game.new(days[index].market() else panic("no market")) }

fn follow(edit game: Game, hint: Hint) {
  if not game.lay(hint.placement.word, hint.row, hint.placement.start) { panic("it doesn't fit") }
}

test "the first hint gives the word without its fold, and the second gives the fold" {
  var game = game_of_day(2)
  first = next(game) else panic("no first hint")
  expect (first.help, first.row, first.placement.word) == (:word, 0, "market")
  follow(edit game, first)
  expect not takings.trades_all_day(game, 0)

  second = next(game) else panic("no second hint")
  expect second == Hint { help: :slide, row: 0, placement: Placement { word: "market", start: 1 } }
}

test "two hints a stall solve any day, however it was laid" (day: u8, moves: List<(u8, u8, u8)>) {
  var game = game_of_day(Int(day) % days.size)
  for (word, row, start) in moves {
    cart = copy game.market.cart
    _ = game.lay(cart[Int(word) % cart.size], Int(row) % game.rows.size, Int(start) % 11)
  }

  for _ in 0..2 * game.rows.size {
    if next(game) is some(hint) { follow(edit game, hint) }
  }

  expect takings.from_day(game) == takings.most_from_day(game.market)
}
