// Running the day's trains, and what they found. Nothing here can change a stall, which is why
// every letter is back in its place once a train has gone.
import ../rules/folding { Placement, Span, Train }
import ../rules/takings
import ../scene/geometry
import ../scene/journey { Journey }
import ./dragging
import ./play
import ./prizes
import ./progress
import ./revealed
import ./sound

const units_a_second = 380.0

pub var trip: Journey? = none
pub live is_running = @trip is not none
pub live train = @trip?.train

// The stalls as the trains last found them.
var judged: List<Placement?> = []

// Whether there's been no move since the last train left. A drag isn't one until it's dropped.
pub live has_result = not @is_running and @judged == play.settled.rows
pub live is_won = @has_result and takings.stars(play.settled) == 3

// The columns that are folded away in a row just now.
pub fn folded_span(row: Int) -> Span? {
  passing = try @trip
  if passing.is_folding(row) {
    play.game.market.stalls[row].crossing.span(passing.train)
  } else {
    none
  }
}

// The coins that a stall took from a train, or none if that train hasn't met it as it now stands.
pub fn verdict(row: Int, of_train: Train) -> Int? {
  laid = play.game.rows[row]
  if laid is none or not has_met(row, of_train) { return none }
  takings.coins(play.game.market.stalls[row], laid, of_train)
}

fn has_met(row: Int, of_train: Train) -> Bool {
  passing = @trip else return @judged.get(row) == some(play.game.rows[row])
  if of_train == passing.train {
    passing.has_reached(row)
  } else {
    of_train.minute < passing.train.minute
  }
}

pub fn coins_so_far() -> Int {
  var total = 0
  for row in 0..play.game.rows.size {
    total += play.game.market.trains.sum(each_train => verdict(row, each_train) else 0)
  }

  total
}

pub fn run_or_skip() {
  if @is_running {
    run_trains.stop()
    finish()
  } else if not play.game.is_empty() {
    run_trains()
  }
}

action run_trains() {
  skip if running

  dragging.cancel()
  revealed.hold_back_result()
  if not prizes.pay_for_run(play.game) { return }
  play.tidy_up()
  for next in copy play.game.market.trains { await drive(next) }
  finish()
}

fn drive(next: Train) {
  var nose = F64(journey.start)
  var passing = Journey { train: next, nose: journey.start }
  @trip = passing
  sound.whistle(next)
  var last_frame = await Window.next_frame()
  while not passing.has_left(geometry.height(play.game.market)) {
    now = await Window.next_frame()

    // A hidden tab gets no frames, so a long gap counts as a short one.
    nose += units_a_second * min(now - last_frame, 100.0) / 1000.0
    last_frame = now
    before = passing
    passing.nose = nose.to_int() else panic("a train's position isn't a number")
    @trip = passing
    for row in 0..play.game.rows.size {
      if before.has_reached(row) { continue }
      if verdict(row, next) is some(coins) { sound.verdict(row, coins > 0) }
    }
  }
}

fn finish() {
  @trip = none
  @judged = play.game.rows
  stars = takings.stars(play.game)
  progress.save_stars(play.outing, play.game, stars)
  if stars == 3 { sound.fanfare() }
}

// Calls off the trains, for when the player leaves for another market.
pub fn forget() {
  run_trains.stop()
  @trip = none
  @judged = []
}
