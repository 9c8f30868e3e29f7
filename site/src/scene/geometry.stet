// Where things are in the picture of the market, which is seen from above. The style sheets use the
// same units, through the variable --u.
import ../rules/folding { Train, column_count }
import ../rules/market { Market }

pub const cell = 60
pub const margin = 20
pub const width = 2 * margin + column_count * cell
pub const row_pitch = 128
const first_row_top = 84
const meadow_depth = 80

pub fn column_left(column: Int) -> Int { margin + column * cell }

pub fn row_top(row: Int) -> Int { first_row_top + row * row_pitch }

pub fn row_middle(row: Int) -> Int { row_top(row) + cell / 2 }

// A small market has a meadow below it, so that it still fills the window.
pub fn has_meadow(market: Market) -> Bool { market.stalls.size < 5 }

pub fn height(market: Market) -> Int {
  row_top(market.stalls.size) + (if has_meadow(market) { meadow_depth } else { 0 })
}

// A row owns half of the aisle on each side of it. The answer may be beyond the market's rows.
pub fn row_near(y: F64) -> Int? { ((y - F64(row_middle(0))) / F64(row_pitch)).round().to_int() }

// The column whose left edge is nearest.
pub fn column_near(x: F64) -> Int? { ((x - F64(margin)) / F64(cell)).round().to_int() }

// A line that winds down the picture. It has an x for each row, and runs straight through the row.
pub data Course { xs: List<Int> }

pub fn rails(market: Market) -> Course {
  Course { xs: market.stalls.map(stall => column_left(stall.crossing.rails) + cell / 2) }
}

// The middle of a train's load, which is beside the rails if the train leans.
pub fn load(market: Market, train: Train) -> Course {
  xs = market.stalls.map(stall => {
    column_left(stall.crossing.span(train).first) + train.width * cell / 2
  })

  Course { xs }
}

// A course goes straight on beyond its first and last rows.
fn Course.x_of_row(self, row: Int) -> Int { @xs[row.clamp(0, @xs.size - 1)] }

pub fn Course.x_at(self, y: Int) -> F64 {
  row = (y - row_middle(0)).floor_div(row_pitch)
  part = F64(y - row_middle(row)) / F64(row_pitch)
  eased = part * part * (3.0 - 2.0 * part)
  F64(@x_of_row(row)) + F64(@x_of_row(row + 1) - @x_of_row(row)) * eased
}

// The SVG curves that follow `x_at` from one row to another, in either direction.
fn Course.curves(self, from: Int, to: Int, shift: Int) -> Text {
  step = if to > from { 1 } else { -1 }
  pull = step * row_pitch / 3
  var path = "", row = from
  while row != to {
    (x, y) = (@x_of_row(row) + shift, row_middle(row))
    row += step
    (next_x, next_y) = (@x_of_row(row) + shift, row_middle(row))
    path.add("C{x} {y + pull} {next_x} {next_y - pull} {next_x} {next_y}")
  }

  path
}

// An SVG path along the course, moved sideways by `shift`.
pub fn Course.line(self, shift: Int = 0) -> Text {
  "M{@x_of_row(-1) + shift} {row_middle(-1)}{@curves(-1, @xs.size + 1, shift)}"
}

// An SVG path round the ground that's within `reach` of the course.
pub fn Course.band(self, reach: Int) -> Text {
  "{@line(shift: -reach)}h{2 * reach}{@curves(@xs.size + 1, -1, reach)}Z"
}
