import ./helpers { game_of_day }

fn words_of(game: Game) -> List<Text> { game.rows.map(laid => laid?.word else "-") }

test "a word is laid as near as it can be to where it's wanted" {
  var game = game_of_day(1)
  expect game.lay("planet", 0, 3) and game.rows[0]?.start == 3
  expect game.lay("planet", 0, -40) and game.rows[0]?.start == 2
  expect game.lay("planet", 0, 40) and game.rows[0]?.start == 5
}

test "a word leaves its old stall, and sends the one that it replaces back to the cart" {
  var game = game_of_day(1)
  expect game.lay_centered("planet", 0) and game.lay_centered("spoon", 1)
  expect game.lay_centered("planet", 1)
  expect words_of(game) == ["-", "planet", "-"]
  game.take_back("planet")
  expect game.is_empty()
}

test "a word is refused if it isn't on the cart, or has no stall to go to" {
  var game = game_of_day(6)
  expect game.lay_centered("deprive", 0)
  for word in ["planet", "", "pâlace", "palacepalace"] { expect not game.lay_centered(word, 1) }
  expect not game.lay_centered("deprive", 4) and not game.lay_centered("deprive", -1)
  expect words_of(game) == ["deprive", "-", "-", "-"]
}

test "a word is centered with its middle letter over the rails, or the later of two" {
  // The rails are in column 6 on the first stall, and 5 on the second.
  var game = game_of_day(1)
  expect game.lay_centered("planet", 0) and game.lay_centered("spoon", 1)
  expect game.rows.map(laid => laid?.start) == [3, 3, none]
}

test "a word slides a column at a time, and stops where its stall does" {
  var game = game_of_day(1)
  expect game.lay("spoon", 1, 2)
  var starts = List<Int?>()
  for step in [-1, 1, 1, 1, -1] {
    game.slide("spoon", step)
    starts.push(game.rows[1]?.start)
  }

  expect starts == [2, 3, 4, 4, 3]
}

test "a word moves past the stalls that are taken, and stays put if none is bare" {
  var game = game_of_day(2)
  expect game.lay_centered("flour", 0) and game.lay_centered("petal", 1)
  game.move_to_bare_stall("flour", -1)
  expect words_of(game) == ["flour", "petal", "-", "-"]
  game.move_to_bare_stall("flour", 1)
  expect words_of(game) == ["-", "petal", "flour", "-"]
  game.move_to_bare_stall("flour", -1)
  game.move_to_bare_stall("castle", 1)
  expect words_of(game) == ["flour", "petal", "-", "-"]
}
