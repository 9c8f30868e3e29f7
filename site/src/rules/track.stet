// The railway's course through the rows.
import ./folding { Column, Crossing, column_count }

// Takes the column of the rails in each row. A train cuts its corners, so it leans to the inside
// of a bend, and on a straight it leans to the middle of the market.
pub fn crossings(rails: [Column]) -> List<Crossing> {
  var found = List<Crossing>()
  for row, column in rails {
    before = rails[max(row - 1, 0)]
    after = rails[min(row + 1, rails.size - 1)]
    bend = before + after - 2 * column
    leans_right = if bend == 0 { column < column_count / 2 } else { bend > 0 }
    found.push(Crossing { rails: column, lean: if leans_right { :right } else { :left } })
  }

  found
}

expect crossings([5, 4, 5, 6, 7]).map(it => it.lean) == [:left, :right, :left, :left, :left]
expect crossings([3, 4, 5]).map(it => it.lean) == [:right, :right, :left]
