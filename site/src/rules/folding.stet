// What a train does to a word. The market is a grid, with one letter to a column.
import json { Json }

pub const column_count = 11

pub type Column = Int where 0 <= it < column_count

pub table Train | width: Int | minute: Int  | title: Str {
  milk          | 1          | 7 * 60 + 15  | "Milk train"
  local         | 2          | 10 * 60 + 40 | "Local"
  timber        | 3          | 14 * 60 + 20 | "Timber"
  circus        | 4          | 18 * 60 + 5  | "Circus"
}

// Wider trains arrive later in the day.
claim every one: Train {
  every other: Train { (one.width < other.width) == (one.minute < other.minute) }
}

pub fn Train.time(self) -> Text { "{(@minute / 60).zero_pad(2)}:{(@minute % 60).zero_pad(2)}" }

// The columns from `first` up to `end`, which isn't one of them.
pub data Span { first: Int, end: Int } where first <= end

pub fn Span.has(self, column: Int) -> Bool { @first <= column < @end }

pub type Side = left | right

// Where the railway passes through a row. A train of even width can't be centered on one column, so
// its odd letter hangs out on the `lean` side.
pub data Crossing { rails: Column, lean: Side }

pub fn Crossing.span(self, train: Train) -> Span {
  claim result.end - result.first == train.width
  claim result.has(@rails)

  // It reaches as far on each side of the rails, apart from an even train's odd letter.
  spec on_left = @rails - result.first
  spec on_right = result.end - 1 - @rails
  claim on_right - on_left
    == if train.width % 2 == 1 { 0 } else if @lean == :right { 1 } else { -1 }

  reach_left = if @lean == :left { train.width / 2 } else { (train.width - 1) / 2 }
  Span { first: @rails - reach_left, end: @rails - reach_left + train.width }
}

// The page colors each awning by the first train that folds it, which is enough because of this.
pub proof fn wider_trains_cover_narrower(
  crossing: Crossing,
  narrow: Train,
  wide: Train,
  column: Int,
) {
  claim if narrow.width <= wide.width and crossing.span(narrow).has(column) {
    crossing.span(wide).has(column)
  }
}

// Each letter is one byte, so a train can never cut one in two.
pub type Word = Text where it.size <= column_count and it.is_ascii()

// A word on a row of awnings, with its first letter in the column `start`.
pub data Placement { word: Word, start: Column }
pub Placement is Json

// A word while a train is passing.
pub data Fold { left: Text, hidden: Text, right: Text }

pub fn Fold.reading(self) -> Text { @left + @right }

pub fn Placement.fold(self, span: Span) -> Fold {
  // A train hides exactly the letters within its width.
  claim every i in 0..@word.size {
    span.has(@start + i) == (result.left.size <= i < result.left.size + result.hidden.size)
  }

  // No letter is lost or moved, so putting the hidden ones back gives the word again.
  claim result.left + result.hidden + result.right == @word

  from = (span.first - @start).clamp(0, @word.size)
  to = (span.end - @start).clamp(0, @word.size)
  Fold { left: @word[..from], hidden: @word[from..to], right: @word[to..] }
}
