// A market, with the words that the player has laid on it so far.
import ./folding { Column, Placement }
import ./market { Market }

// One column or one stall, where -1 is left or up.
pub type Step = Int where it == -1 or it == 1

pub type Game { pub readonly market: Market, pub readonly rows: List<Placement?> }
  claim @rows.size == @market.stalls.size
  // A laid word came from the cart, is on its stall's awnings, and lies across the rails.
  claim every row, laid in @rows {
    if laid is some(placement) {
      @market.cart.has(placement.word) and @market.stalls[row].holds(placement)
    }
  }
  // No word is on two stalls.
  claim every row, laid in @rows {
    every other_row, other in @rows {
      if laid is some(placement) and row != other_row { not has_word(other, placement.word) }
    }
  }

fn has_word(laid: Placement?, word: Str) -> Bool {
  laid is some(placement) and placement.word == word
}

pub fn Game.new(take market: Market) -> Game {
  claim identical(result.market, market) and every laid in result.rows { laid is none }

  rows: List<Placement?> = List.filled(market.stalls.size, none)
  Game { market, rows }
}

pub fn Game.row_of(self, word: Str) -> Int? {
  claim if result is some(row) { 0 <= row < @rows.size }
  claim every row, laid in @rows { has_word(laid, word) == (result == row) }

  @rows.find_where(laid => has_word(laid, word))
}

pub fn Game.is_empty(self) -> Bool { @rows.all(laid => laid is none) }

// Whether this is a word from the cart, and there's some way to lay it on this stall.
spec fn Game.has_room(self, word: Str, row: Int) -> Bool {
  0 <= row < @rows.size
    and @market.offers(word)
    and any start: Column { @market.stalls[row].holds(Placement { word, start }) }
}

// Whether this is `before` with the word laid as near to `start` as it goes. It has left any other
// stall, and the other words are where they were.
pub spec fn Game.has_laid(self, before: Game, word: Str, row: Int, start: Int) -> Bool {
  identical(@market, before.market)
    and before.has_room(word, row)
    and @rows[row] == @market.stalls[row].nearest(word, start)
    and every other, laid in before.rows {
      other == row or @rows[other] == if has_word(laid, word) { none } else { laid }
    }
}

// Lays a word as near to `start` as its stall allows, and returns false if it can't go there. The
// word leaves any other stall, and one that it replaces goes back to the cart.
pub fn Game.lay(edit self, word: Str, row: Int, start: Int) -> Bool {
  claim result == old @has_room(word, row)
  claim if result { @has_laid(old self, word, row, start) } else { identical(self, old self) }

  if not @market.offers(word) { return false }
  stall = @market.stalls.get(row) else return false
  placement = stall.nearest(word, start) else return false
  @take_back(word)
  @rows[row] = placement
  true
}

pub fn Game.take_back(edit self, word: Str) {
  claim @rows == (old @rows).map(laid => if has_word(laid, word) { none } else { laid })
  claim identical(@market, old @market)

  @rows = @rows.map(laid => if has_word(laid, word) { none } else { laid })
}

// The start that puts a word's middle letter over the rails, or the later of its middle two.
spec fn Game.centered(self, word: Str, row: Int) -> Int {
  @market.stalls[row].crossing.rails - word.size / 2
}

// Lays a word with its middle over the rails, unless it's on that stall already.
pub fn Game.lay_centered(edit self, word: Str, row: Int) -> Bool {
  claim result == old @has_room(word, row)

  // A word that's put down where it was picked up keeps its fold.
  claim if result and old @row_of(word) != row {
    @has_laid(old self, word, row, @centered(word, row))
  } else {
    identical(self, old self)
  }

  if @row_of(word) == row { return true }
  stall = @market.stalls.get(row) else return false
  @lay(word, row, stall.centered_start(word))
}

pub fn Game.slide(edit self, word: Str, step: Step) {
  // The word moves by just one column if its stall holds it there, and nothing else ever moves.
  claim every row, laid in old @rows {
    if laid is some(was)
        and was.word == word
        and Column.of(was.start + step) is some(start)
        and @market.stalls[row].holds(Placement { ..was, start }) {
      @rows[row] == Placement { ..was, start }
    } else {
      @rows[row] == laid
    }
  }

  claim identical(@market, old @market)

  row = @row_of(word) else return
  start = @rows[row]?.start else return
  _ = @lay(word, row, start + step)
}

// Whether `row` is a bare stall with room for the word, in the direction of `step` from its own.
spec fn Game.can_move_to(self, word: Str, step: Step, row: Int) -> Bool {
  @row_of(word) is some(from)
    and (if step > 0 { row > from } else { row < from })
    and @has_room(word, row)
    and @rows[row] is none
}

// Moves a word up or down to the nearest stall that has none.
pub fn Game.move_to_bare_stall(edit self, word: Str, step: Step) {
  claim if any row in 0..@rows.size { old @can_move_to(word, step, row) } {
    @row_of(word) is some(to)
      and (old self).can_move_to(word, step, to)
      and @has_laid(old self, word, to, @centered(word, to))
      and every row in 0..@rows.size {
        if old @can_move_to(word, step, row) {
          if step > 0 { row >= to } else { row <= to }
        }
      }
  } else {
    identical(self, old self)
  }

  // It never knocks a word off the market, not even this one.
  claim every row, laid in old @rows {
    if laid is some(was) {
      if was.word == word { @row_of(word) is not none } else { @rows[row] == laid }
    }
  }

  claim terminates

  from = @row_of(word) else return
  var row = from + step
  while 0 <= row < @rows.size {
    invariant identical(self, old self) and if step > 0 { row > from } else { row < from }
    invariant every open in 0..@rows.size {
      if old @can_move_to(word, step, open) {
        if step > 0 { open >= row } else { open <= row }
      }
    }

    decreases if step > 0 { @rows.size - row } else { row + 1 }

    if @rows[row] is none and @lay_centered(word, row) { return }
    row += step
  }
}
