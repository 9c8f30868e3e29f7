// How a day is judged. A wider train brings more customers, so a stall that's still a word takes a
// coin for each letter of the train's width.
import ./folding { Placement, Train }
import ./game { Game }
import ./market { Market, Stall }

pub type Stars = Int where 0 <= it <= 3

spec fn trades(game: Game, row: Int, train: Train) -> Bool {
  game.rows[row] is some(placement) and game.market.stalls[row].survives(placement, train)
}

spec fn earned_from(game: Game, train: Train) -> Int {
  train.width * range_list(0, game.rows.size).count(row => trades(game, row, train))
}

spec fn earned(game: Game) -> Int { game.market.trains.sum(train => earned_from(game, train)) }

spec fn on_offer(market: Market) -> Int {
  market.trains.sum(train => train.width * market.stalls.size)
}

// A stall's coins depend on nothing but its own word and this one train.
pub fn coins(stall: Stall, laid: Placement?, train: Train) -> Int {
  spec is_trading = laid is some(placement) and stall.survives(placement, train)
  claim result == if is_trading { train.width } else { 0 }

  placement = laid else return 0
  if stall.survives(placement, train) { train.width } else { 0 }
}

pub fn from_train(game: Game, train: Train) -> Int {
  claim result == earned_from(game, train)

  var total = 0
  for row, stall in game.market.stalls { total += coins(stall, game.rows[row], train) }
  total
}

pub fn from_day(game: Game) -> Int {
  claim result == earned(game)

  game.market.trains.sum(train => from_train(game, train))
}

pub fn most_from_day(market: Market) -> Int {
  claim result == on_offer(market) and result > 0

  market.stalls.size * market.trains.sum(train => train.width)
}

pub fn trades_all_day(game: Game, row: Int) -> Bool {
  require 0 <= row < game.rows.size
  claim result == (every train in game.market.trains { trades(game, row, train) })
  claim never panics

  game.rows[row] is some(placement)
    and game.market.stalls[row].survives_all(placement, game.market.trains)
}

pub spec fn is_won(game: Game) -> Bool {
  every row in 0..game.rows.size { trades_all_day(game, row) }
}

pub fn stalls_trading_all_day(game: Game) -> Int {
  claim result == range_list(0, game.rows.size).count(row => trades_all_day(game, row))

  var count = 0
  for row in 0..game.rows.size {
    if trades_all_day(game, row) { count += 1 }
  }

  count
}

// Half of the possible takings earn one star, three quarters earn two, and all of them earn three.
pub fn stars(game: Game) -> Stars {
  claim (result >= 1) == (2 * earned(game) >= on_offer(game.market))
  claim (result >= 2) == (4 * earned(game) >= 3 * on_offer(game.market))
  claim (result == 3) == (earned(game) == on_offer(game.market))
  claim (result == 3) == (every row in 0..game.rows.size { trades_all_day(game, row) })

  proof only_a_perfect_day_takes_all(game)
  if every row in 0..game.rows.size { trades_all_day(game, row) } { return 3 }
  taken = from_day(game)
  most = most_from_day(game.market)
  if taken * 4 >= most * 3 { 2 } else if taken * 2 >= most { 1 } else { 0 }
}

// A day never pays more than is on offer, and it pays all of that just when every stall is right.
pub proof fn only_a_perfect_day_takes_all(game: Game) {
  claim 0 <= earned(game) <= on_offer(game.market)
  claim (earned(game) == on_offer(game.market)) == is_won(game)

  trains = game.market.trains
  stalls = game.market.stalls.size
  prove every train in trains { 0 <= earned_from(game, train) <= train.width * stalls }
  prove every train in trains {
    (earned_from(game, train) == train.width * stalls)
      == every row in 0..stalls { trades(game, row, train) }
  }

  prove every i, missed in trains {
    if earned_from(game, missed) < missed.width * stalls { earned(game) < on_offer(game.market) }
  } by {
    sum_without(trains, i, train => earned_from(game, train))
    sum_without(trains, i, train => train.width * stalls)
  }

  if is_won(game) {
    sum_same(trains, train => earned_from(game, train), train => train.width * stalls)
  }
}
