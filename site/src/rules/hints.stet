// A hint first says which word a stall wants, and only the next one says how it folds.
import ./folding { Placement }
import ./game { Game }
import ./takings

pub type Help = word | slide

pub data Hint { help: Help, row: Int, placement: Placement }

pub fn next(game: Game) -> Hint? {
  claim (result is none) == (every row in 0..game.rows.size { takings.trades_all_day(game, row) })

  // A hint never rearranges a stall that already trades all day, though it may take its word.
  claim if result is some(hint) { not takings.trades_all_day(game, hint.row) }

  for row in 0..game.rows.size {
    if not takings.trades_all_day(game, row) { return for_row(game, row) }
  }

  none
}

fn for_row(game: Game, row: Int) -> Hint {
  answer = game.market.answers[row]
  if game.rows[row]?.word == answer.word { return Hint { help: :slide, row, placement: answer } }

  stall = game.market.stalls[row]
  unsolved = stall.placements(answer.word)
    .first_where(placement => { not stall.survives_all(placement, game.market.trains) })
  Hint { help: :word, row, placement: unsolved else answer }
}
