import ./days { days }

pub fn game_of_day(number: Int) -> Game {
  Game.new(days[number - 1].market() else panic("day {number} has no market"))
}

fn words_of(game: Game) -> List<Text> { game.rows.map(laid => laid?.word else "-") }

test "a word is laid as near as it can be to where it's wanted" {
  var game = game_of_day(1)
  expect game.lay("planet", 0, 3) and game.rows[0]?.start == 3
  expect game.lay("planet", 0, -40) and game.rows[0]?.start == 2
  expect game.lay("planet", 0, 40) and game.rows[0]?.start == 5
}

test "a word leaves its old stall, and sends the one that it replaces back to the cart" {
  var game = game_of_day(1)
  expect game.lay_centered("planet", 0) and game.lay_centered("spoon", 1)
  expect game.lay_centered("planet", 1)
  expect words_of(game) == ["-", "planet", "-"]
  game.take_back("planet")
  expect game.is_empty()
}

test "a word is refused if it isn't on the cart, or has no stall to go to" {
  var game = game_of_day(6)
  expect game.lay_centered("deprive", 0)
  for word in ["planet", "", "pâlace", "palacepalace"] { expect not game.lay_centered(word, 1) }
  expect not game.lay_centered("deprive", 4) and not game.lay_centered("deprive", -1)
  expect words_of(game) == ["deprive", "-", "-", "-"]
}
