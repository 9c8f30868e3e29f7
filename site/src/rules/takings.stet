// How a day is judged. A wider train brings more customers, so a stall that's still a word takes a
// coin for each letter of the train's width.
import ./folding { Placement, Train }
import ./game { Game }
import ./market { Market, Stall }

pub type Stars = Int where 0 <= it <= 3

// A stall's coins depend on nothing but its own word and this one train.
pub fn coins(stall: Stall, laid: Placement?, train: Train) -> Int {
  claim (result > 0) == (laid is some(placement) and stall.survives(placement, train))
  claim 0 <= result <= train.width

  placement = laid else return 0
  if stall.survives(placement, train) { train.width } else { 0 }
}

pub fn from_train(game: Game, train: Train) -> Int {
  var total = 0
  for row, stall in game.market.stalls { total += coins(stall, game.rows[row], train) }
  total
}

pub fn from_day(game: Game) -> Int { game.market.trains.sum(train => from_train(game, train)) }

pub fn most_from_day(market: Market) -> Int {
  market.stalls.size * market.trains.sum(train => train.width)
}

pub fn trades_all_day(game: Game, row: Int) -> Bool {
  game.rows[row] is some(placement)
    and game.market.stalls[row].survives_all(placement, game.market.trains)
}

pub fn stalls_trading_all_day(game: Game) -> Int {
  var count = 0
  for row in 0..game.rows.size {
    if trades_all_day(game, row) { count += 1 }
  }

  count
}

// Half of the possible takings earn one star, and three quarters earn two.
pub fn stars(game: Game) -> Stars {
  claim (result == 3) == (every row in 0..game.rows.size { trades_all_day(game, row) })

  if every row in 0..game.rows.size { trades_all_day(game, row) } { return 3 }
  taken = from_day(game)
  most = most_from_day(game.market)
  if taken * 4 >= most * 3 { 2 } else if taken * 2 >= most { 1 } else { 0 }
}
