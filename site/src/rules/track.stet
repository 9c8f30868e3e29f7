// The railway's course through the rows.
import ./folding { Column, Crossing, column_count }

// The railway goes straight on beyond its first and last rows.
pub spec fn leans_right(rails: [Column], row: Int) -> Bool {
  coming_in = if row > 0 { rails[row] - rails[row - 1] } else { 0 }
  going_out = if row + 1 < rails.size { rails[row + 1] - rails[row] } else { 0 }
  going_out > coming_in or (going_out == coming_in and rails[row] < 5)
}

// Takes the column of the rails in each row. A train cuts its corners, so it leans to the inside
// of a bend, and on a straight it leans to the middle of the market.
pub fn crossings(rails: [Column]) -> List<Crossing> {
  claim result.size == rails.size
  claim every row, crossing in result {
    crossing.rails == rails[row] and (crossing.lean == :right) == leans_right(rails, row)
  }

  var found = List<Crossing>()
  for row, column in rails {
    before = rails[max(row - 1, 0)]
    after = rails[min(row + 1, rails.size - 1)]
    bend = before + after - 2 * column
    is_rightward = if bend == 0 { column < column_count / 2 } else { bend > 0 }
    found.push(Crossing { rails: column, lean: if is_rightward { :right } else { :left } })
  }

  found
}

expect crossings([5, 4, 5, 6, 7]).map(it => it.lean) == [:left, :right, :left, :left, :left]
expect crossings([3, 4, 5]).map(it => it.lean) == [:right, :right, :left]
