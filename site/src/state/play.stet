// The market that's open, and what the player does to its stalls.
import ../rules/days { days }
import ../rules/game { Game }

pub var game = Game.new(days[0].market() else panic("day 1 has no market"))

// A word that's been chosen, and is waiting for a stall to be chosen too.
pub var in_hand: Text? = none

pub fn pick_up(word: Str) {
  @in_hand = if @in_hand == word { none } else { word }
}

pub fn let_go() { @in_hand = none }

pub fn put_down(row: Int) {
  word = @in_hand.take() else return
  _ = @game.lay_centered(word, row)
}

pub fn take_back(word: Str) {
  @in_hand = none
  @game.take_back(word)
}

pub fn slide(word: Str, step: Int) {
  row = @game.row_of(word) else return
  placement = @game.rows[row] else return
  _ = @game.lay(word, row, placement.start + step)
}

// Moves a word up or down to the nearest bare stall.
pub fn move_to_next_stall(word: Str, step: Int) {
  var row = (@game.row_of(word) else return) + step
  while 0 <= row < @game.rows.size {
    if @game.rows[row] is none and @game.lay_centered(word, row) { return }
    row += step
  }
}
