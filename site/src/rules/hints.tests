import ./days { days }
import ./helpers { game_of_day }
import ./outings { Outing }

test "the first hint gives the word without its fold, and the second gives the fold" {
  var game = game_of_day(3)
  first = next(game) else panic("no first hint")
  expect (first.help, first.row, first.placement.word) == (:word, 0, "market")
  follow(edit game, first)
  expect not takings.trades_all_day(game, 0)

  second = next(game) else panic("no second hint")
  expect second == Hint { help: :slide, row: 0, placement: Placement { word: "market", start: 1 } }
}

// Every way for a word from the cart to make this stall right.
fn right_placements(game: Game, row: Int) -> List<Placement> {
  stall = game.market.stalls[row]
  game.market.cart
    .flat_map(word => stall.placements(word))
    .filter(placement => stall.survives_all(placement, game.market.trains))
}

// The fewest right stalls that have to change, from `row` down, for the market to be finished
// without the `used` words. This tries everything, and shares no search with the hints.
fn fewest_undone(game: Game, row: Int = 0, used: [Text] = []) -> Int? {
  if row == game.rows.size { return 0 }
  right_placements(game, row)
    .filter_map(placement => {
      if used.has(placement.word) { return none }
      below = try fewest_undone(game, row: row + 1, used: used + [placement.word])
      is_undone = takings.trades_all_day(game, row) and game.rows[row] != placement
      some(if is_undone { below + 1 } else { below })
    })
    .min()
}

// Whether the market can be finished with this stall as it is, whatever becomes of the others.
fn could_stay(game: Game, row: Int) -> Bool {
  laid = game.rows[row] else panic("a bare stall")
  var alone = Game.new(game.market)
  alone.lay(laid.word, row, laid.start) and fewest_undone(alone) == 0
}

// Each thing that a hint can say is said when it's true, and only then.
fn check_wording(before: Game, hint: Hint, after: Game) {
  said = wording(before, hint)
  word = hint.placement.word
  expect said.contains(word.upper_ascii())
  is_new_here = before.row_of(word) != hint.row
  expect said.contains("suits stall {hint.row + 1}") == is_new_here

  if before.row_of(word) is some(from) and takings.trades_all_day(before, from) {
    expect said.contains("came from stall {from + 1}")
    expect said.ends_with("can't be finished with it there.") == not could_stay(before, from)
  } else {
    expect not said.contains("came from")
    expect said.ends_with("folds.") == takings.trades_all_day(after, hint.row)
    expect said.ends_with("find its fold.") == not takings.trades_all_day(after, hint.row)
  }
}

// Follows the hints to the end.
fn check_hints(take game: Game) {
  unavoidable = fewest_undone(game)
  var undone = 0, hints_for = List.filled(game.rows.size, 0)
  while next(game) is some(hint) {
    hints_for[hint.row] += 1
    expect hints_for[hint.row] <= 2

    before = copy game
    follow(edit game, hint)
    check_wording(before, hint, game)
    for row, laid in before.rows {
      if takings.trades_all_day(before, row) and game.rows[row] != laid { undone += 1 }
    }
  }

  expect takings.stars(game) == 3 and takings.from_day(game) == takings.most_from_day(game.market)
  expect undone == unavoidable
}

// A word that's laid anywhere is seldom right, so `solve` lays one that is.
type Move = lay(word: u8, row: u8, start: u8) | solve(row: u8, way: u8)

fn arranged(outing: Outing, moves: [Move]) -> Game {
  var game = outing.new_game()
  cart = copy game.market.cart
  for move in moves {
    _ = match move {
      :lay(word, row, start) => {
        game.lay(cart[Int(word) % cart.size], Int(row) % game.rows.size, Int(start) % 11)
      }
      :solve(row, way) => {
        ways = right_placements(game, Int(row) % game.rows.size)
        placement = ways[Int(way) % ways.size]
        game.lay(placement.word, Int(row) % game.rows.size, placement.start)
      }
    }
  }

  game
}

test "two hints a stall win a day, and undo no more than they must" (day: u8, moves: List<Move>) {
  check_hints(arranged(:day(Int(day) % days.size + 1), moves))
}

test "two hints a stall win a fair, and undo no more than they must" (
  fair: Int,
  moves: List<Move>,
) {
  check_hints(arranged(:fair(fair), moves))
}

test "of two right stalls that can't both stay, hints undo just one" {
  // Either CASTLE or FLOUR has to make way for PETAL.
  var game = Outing.day(2).new_game()
  expect game.lay("castle", 1, 1) and game.lay("flour", 2, 5)
  expect takings.stalls_trading_all_day(game) == 2 and fewest_undone(game) == 1
  check_hints(game)
}

test "hints are true and gentle after any two stalls of a day are made right" {
  set_time_limit(120s)
  bare = game_of_day(each(1..=days.size))
  for lower in 0..bare.rows.size {
    for upper in 0..lower {
      for one in right_placements(bare, upper) {
        for other in right_placements(bare, lower) {
          var game = copy bare
          expect game.lay(one.word, upper, one.start) and game.lay(other.word, lower, other.start)
          check_hints(game)
        }
      }
    }
  }
}

fn rare_words(game: Game, row: Int, placement: Placement) -> Int {
  readings = game.market.trains.map(train => game.market.stalls[row].reading(placement, train))
  readings.size - readings.count(reading => words.is_everyday(reading))
}

// The fewest rare words, from `row` down, in a finish that keeps the right stalls.
fn fewest_rare(game: Game, row: Int = 0, used: [Text] = []) -> Int? {
  if row == game.rows.size { return 0 }
  right_placements(game, row)
    .filter_map(placement => {
      if used.has(placement.word) { return none }
      if takings.trades_all_day(game, row) and game.rows[row] != placement { return none }
      below = try fewest_rare(game, row: row + 1, used: used + [placement.word])
      some(below + rare_words(game, row, placement))
    })
    .min()
}

// Makes each stall right in each way, and follows the hints from there.
fn check_rare_words(outing: Outing) {
  bare = Game.new(outing.new_game().market)
  for solved in 0..bare.rows.size {
    for placement in right_placements(bare, solved) {
      var game = copy bare
      expect game.lay(placement.word, solved, placement.start)
      unavoidable = fewest_rare(game) else continue
      while next(game) is some(hint) { follow(edit game, hint) }

      var rare = 0
      for row, laid in game.rows {
        rare += rare_words(game, row, laid else panic("a bare stall"))
      }

      expect rare == unavoidable
    }
  }
}

test "hints spell no more rare words than they must" {
  check_rare_words(each(Outing.day(each(1..=days.size)), Outing.fair(each(0..10))))
}

test "a stall's own word is slid even if its fold is rare" {
  // MARKET can only last on stall 2 as MART and MAR.
  var game = Outing.day(3).new_game()
  expect game.lay("subway", 0, 3) and game.lay("market", 1, 3)
  expect next(game)
    == Hint { help: :slide, row: 1, placement: Placement { word: "market", start: 1 } }
}

test "of two finishes with as many rare words, a hint starts on the one that puts them off" {
  // One of stalls 2 and 5 has to read BOT, which is all that BOBCAT leaves there.
  var game = Outing.day(5).new_game()
  expect game.lay("bedroom", 0, 3) and game.lay("meadow", 3, 1)
  expect next(game)?.placement.word == "sunlight"
}

// Each stall in turn gets its answer's word without its fold, and then the fold.
fn check_hints_give_answers(take game: Game) {
  for row, answer in copy game.market.answers {
    while not takings.trades_all_day(game, row) {
      hint = next(game) else panic("no hint")
      expect hint.row == row and hint.placement.word == answer.word
      expect hint.help == if game.rows[row] is none { :word } else { :slide }
      follow(edit game, hint)
    }

    expect game.rows[row] == answer
  }
}

test "hints give a freshly opened day its own answers" {
  for number in 1..=days.size { check_hints_give_answers(Outing.day(number).new_game()) }
}

test "hints give a freshly opened fair its own answers" (number: Int) {
  check_hints_give_answers(Outing.fair(number).new_game())
}
