// One train's trip down the picture.
import ../rules/folding { Train }
import ../rules/market { Market }
import ./geometry { cell, height, row_middle, row_top }

pub const car_pitch = 98
pub const wagon_count = 3
const train_length = (wagon_count + 1) * car_pitch

// The awnings start to fold this far ahead of a train, since folding takes a moment.
const warning_distance = 100

// A train starts far enough above the picture to give the first stall its warning.
pub const start = -2 * warning_distance

// `nose` is the y of the front of the engine.
pub data Journey { train: Train, nose: Int }

pub fn Journey.is_folding(self, row: Int) -> Bool {
  // No train ever runs into an awning: a row is folded whenever any of the train is level with it.
  claim if @nose >= row_top(row) and @nose - train_length <= row_top(row) + cell { result }

  row_top(row) - warning_distance <= @nose <= row_top(row) + cell + train_length
}

// A stall is judged as the engine reaches it.
pub fn Journey.has_reached(self, row: Int) -> Bool { @nose >= row_middle(row) }

pub fn Journey.has_left(self, picture_height: Int) -> Bool { @nose - train_length > picture_height }

// A train finds every stall unjudged and unfolded, and leaves it judged and unfolded again.
pub proof fn passes_every_stall(market: Market, trip: Journey, row: Int) {
  require 0 <= row < market.stalls.size
  claim if trip.nose == start { not trip.has_reached(row) and not trip.is_folding(row) }
  claim if trip.has_left(height(market)) { trip.has_reached(row) and not trip.is_folding(row) }
}
