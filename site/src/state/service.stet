// Running the day's trains, and what they found. Nothing here can change a stall.
import ../rules/folding { Placement, Train }
import ../rules/takings
import ./play

// The stalls as the trains last found them.
var judged: List<Placement?> = []

// Whether the whole market is still as it was when the last train left.
pub live has_result = @judged == play.game.rows

// The coins that a stall took from a train, or none if that train hasn't met it as it now stands.
pub fn verdict(row: Int, train: Train) -> Int? {
  laid = play.game.rows[row]
  if laid is none or @judged.get(row) != some(laid) { return none }
  takings.coins(play.game.market.stalls[row], laid, train)
}

pub fn run_trains() {
  play.let_go()
  @judged = play.game.rows
}
