// A market, with the words that the player has laid on it so far.
import ./folding { Placement }
import ./market { Market }

pub type Game { pub readonly market: Market, pub readonly rows: List<Placement?> }
  claim @rows.size == @market.stalls.size
  // A laid word came from the cart, is on its stall's awnings, and lies across the rails.
  claim every row, laid in @rows {
    if laid is some(placement) {
      @market.cart.has(placement.word) and @market.stalls[row].holds(placement)
    }
  }
  // No word is on two stalls.
  claim every row, laid in @rows {
    every other_row, other in @rows {
      if laid is some(placement) and row != other_row { not is_word(other, placement.word) }
    }
  }

fn is_word(laid: Placement?, word: Str) -> Bool {
  laid is some(placement) and placement.word == word
}

pub fn Game.new(take market: Market) -> Game {
  rows: List<Placement?> = List.filled(market.stalls.size, none)
  Game { market, rows }
}

pub fn Game.row_of(self, word: Str) -> Int? { @rows.find_where(laid => is_word(laid, word)) }

pub fn Game.is_empty(self) -> Bool { @rows.all(laid => laid is none) }

// Lays a word as near to `start` as its stall allows, and returns false if it can't go there. The
// word leaves any other stall, and one that it replaces goes back to the cart.
pub fn Game.lay(edit self, word: Str, row: Int, start: Int) -> Bool {
  claim result
    == (0 <= row < @rows.size
      and @market.offers(word)
      and @market.stalls[row].nearest(word, start) is not none)
  claim if result {
    @rows[row] == @market.stalls[row].nearest(word, start)
  } else {
    identical(self, old self)
  }

  // The other words stay where they were.
  claim every other, laid in old @rows {
    if other != row and not is_word(laid, word) { @rows[other] == laid }
  }

  claim identical(@market, old @market)

  if not @market.offers(word) { return false }
  stall = @market.stalls.get(row) else return false
  placement = stall.nearest(word, start) else return false
  @take_back(word)
  @rows[row] = placement
  true
}

pub fn Game.take_back(edit self, word: Str) {
  claim @rows == (old @rows).map(laid => if is_word(laid, word) { none } else { laid })
  claim identical(@market, old @market)

  @rows = @rows.map(laid => if is_word(laid, word) { none } else { laid })
}

// Lays a word with its middle over the rails.
pub fn Game.lay_centered(edit self, word: Str, row: Int) -> Bool {
  stall = @market.stalls.get(row) else return false
  @lay(word, row, stall.crossing.rails - word.size / 2)
}

pub fn Game.slide(edit self, word: Str, step: Int) {
  row = @row_of(word) else return
  start = @rows[row]?.start else return
  _ = @lay(word, row, start + step)
}

// Moves a word up or down to the nearest stall that has none.
pub fn Game.move_to_bare_stall(edit self, word: Str, step: Int) {
  var row = (@row_of(word) else return) + step
  while 0 <= row < @rows.size {
    if @rows[row] is none and @lay_centered(word, row) { return }
    row += step
  }
}
