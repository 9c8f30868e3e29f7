// A hint first says which word a stall wants, and only the next one says how it folds. A stall
// is right when it would trade all day, whether or not the trains have run.
import ./finishes { is_finish }
import ./folding { Placement }
import ./game { Game }
import ./market { Market }
import ./takings
import ./words

part proofs/hints

// A `move` lays a word as `word` does, but takes it from a stall that was right.
pub type Help = word | move(from: Int) | slide

pub data Hint { help: Help, row: Int, placement: Placement }

// Whether this finish leaves every right stall as it is.
spec fn is_finish_around(game: Game, finish: [Placement]) -> Bool {
  is_finish(game.market, finish) and every row, laid in game.rows {
    if takings.trades_all_day(game, row) { laid == finish[row] }
  }
}

spec fn undoes(game: Game, finish: [Placement], row: Int) -> Bool {
  takings.trades_all_day(game, row) and game.rows[row] != finish[row]
}

spec fn undone(game: Game, finish: [Placement]) -> Int {
  range_list(0, game.rows.size).count(row => undoes(game, finish, row))
}

// Whether this is a finish, and no other undoes fewer right stalls.
spec fn is_gentlest(game: Game, finish: [Placement]) -> Bool {
  is_finish(game.market, finish) and every other: List<Placement> {
    if is_finish(game.market, other) { undone(game, finish) <= undone(game, other) }
  }
}

spec fn place(choices: [List<Placement>], finish: List<Placement>) -> Int {
  choices.find(finish) else choices.size
}

// A tie in rarity goes to the finish that's listed first, so no two are as plain as each other.
spec fn is_as_plain(
  market: Market,
  choices: [List<Placement>],
  one: List<Placement>,
  other: List<Placement>,
) -> Bool {
  rarity(market, one) < rarity(market, other)
    or (not rarity(market, other) < rarity(market, one)
      and place(choices, one) <= place(choices, other))
}

// Of the gentlest finishes, it's the plainest that keeps the hinted stall's word, or else the
// plainest.
spec fn is_best(
  game: Game,
  hinted: Int,
  choices: [List<Placement>],
  finish: List<Placement>,
) -> Bool {
  is_gentlest(game, finish) and every other: List<Placement> {
    if is_gentlest(game, other) {
      if keeps_word(game, hinted, other) == keeps_word(game, hinted, finish) {
        is_as_plain(game.market, choices, finish, other)
      } else {
        keeps_word(game, hinted, finish)
      }
    }
  }
}

// Laying a word changes no stall but the one that it goes to and the one that it leaves.
spec fn disturbs(game: Game, hint: Hint, row: Int) -> Bool {
  takings.trades_all_day(game, row)
    and (hint.row == row or game.rows[row]?.word == hint.placement.word)
}

spec fn leads_to(hint: Hint, finish: [Placement]) -> Bool {
  hint.placement.word == finish[hint.row].word
    and (hint.help != :slide or hint.placement == finish[hint.row])
}

// A hint slides the finish's word to its fold if the stall has that word, and otherwise lays it. It
// never makes a stall right in some other way.
spec fn is_step_toward(game: Game, hint: Hint, finish: [Placement]) -> Bool {
  stall = game.market.stalls[hint.row]
  leads_to(hint, finish)
    and stall.holds(hint.placement)
    and (hint.help == :slide) == keeps_word(game, hint.row, finish)
    and (hint.placement == finish[hint.row]
      or not stall.survives_all(hint.placement, game.market.trains))
}

// Whether this lays the hint's word on the hint's stall, and leaves its fold to be found.
spec fn is_unsolved(game: Game, hint: Hint, placement: Placement) -> Bool {
  stall = game.market.stalls[hint.row]
  placement.word == hint.placement.word
    and stall.holds(placement)
    and not stall.survives_all(placement, game.market.trains)
}

pub fn next(game: Game) -> Hint? {
  claim never panics
  claim (result is none) == (every row in 0..game.rows.size { takings.trades_all_day(game, row) })

  // A hint is for the topmost stall that isn't right.
  claim if result is some(hint) { not takings.trades_all_day(game, hint.row) }
  claim if result is some(hint) {
    every row in 0..hint.row { takings.trades_all_day(game, row) }
  }

  // It never disturbs a right stall while the market can be finished around all of them.
  claim every finish: List<Placement> {
    if result is some(hint) and is_finish_around(game, finish) {
      every row in 0..game.rows.size { not disturbs(game, hint, row) }
    }
  }

  // When it has to disturb one, it says which, and it never says so otherwise.
  claim every row in 0..game.rows.size {
    if result is some(hint) { disturbs(game, hint, row) == (hint.help == :move(row)) }
  }

  // It leads toward a finish around the right stalls, if there is one.
  claim every finish: List<Placement> {
    if result is some(hint) and is_finish_around(game, finish) {
      any goal: List<Placement> { is_finish_around(game, goal) and leads_to(hint, goal) }
    }
  }

  // If the stall's own word can be part of one, the hint slides it.
  claim every finish: List<Placement> {
    if result is some(hint)
        and is_finish_around(game, finish)
        and game.rows[hint.row]?.word == finish[hint.row].word {
      hint.help == :slide and hint.placement.word == finish[hint.row].word
    }
  }

  // Even if there's none, it leads toward a finish that undoes the fewest right stalls.
  claim if result is some(hint) {
    is_gentlest(game, best_finish(game, hint.row))
      and is_step_toward(game, hint, best_finish(game, hint.row))
  }

  // A hint that lays a word only gives its fold away if the word lasts wherever it's slid.
  claim every other: Placement {
    if result is some(hint) and hint.help != :slide and is_unsolved(game, hint, other) {
      is_unsolved(game, hint, hint.placement)
    }
  }

  for row in 0..game.rows.size {
    if not takings.trades_all_day(game, row) { return for_row(game, row) }
  }

  none
}

pub fn follow(edit game: Game, hint: Hint) {
  require game.market.cart.has(hint.placement.word)
  require game.market.stalls.get(hint.row) is some(stall) and stall.holds(hint.placement)
  claim game.has_laid(old game, hint.placement.word, hint.row, hint.placement.start)
  claim game.rows[hint.row] == hint.placement

  _ = game.lay(hint.placement.word, hint.row, hint.placement.start)
}

// What the player is told. `game` is as it was before the hint.
pub fn wording(game: Game, hint: Hint) -> Text {
  name = hint.placement.word.upper_ascii()
  suits = "{name} suits stall {hint.row + 1}"
  match hint.help {
    :word => {
      is_folded = game.market.stalls[hint.row].survives_all(hint.placement, game.market.trains)
      if is_folded {
        "{suits}, and that's where it folds."
      } else {
        "{suits}. See if you can find its fold."
      }
    }
    :move(from) => {
      proviso = if can_stay(game, from) { ", unless another stall changes instead" } else { "" }
      "{suits}. It came from stall {from + 1}, because the market can't be finished with it there{proviso}."
    }
    :slide => "That's where {name} folds."
  }
}

// Whether some finish leaves this stall as it is, whatever it does to the others.
fn can_stay(game: Game, row: Int) -> Bool {
  finishes.all(game.market).any(finish => game.rows[row] == finish[row])
}

// Follows the hints from any arrangement, and returns whether they win with at most two for each
// stall. The page never calls this, which is here for its claim.
pub fn two_a_stall_win(take game: Game) -> Bool {
  claim result
  claim terminates

  choices = finishes.all(game.market)
  var given = List.filled(game.rows.size, 0)
  var goal = copy game.market.answers
  while next(game) is some(hint) {
    // Each stall that has had a hint is right for good, or has had one and only needs its fold.
    invariant is_on_course(game, choices, goal, given)
    decreases 2 * given.size - given.sum()

    if given[hint.row] == 2 { return false }
    spec before = game
    next_goal = best_finish(game, hint.row)
    follow(edit game, hint)
    proof stays_on_course(before, game, choices, hint, goal, next_goal, given)
    given[hint.row] += 1
    goal = next_goal
  }

  takings.stars(game) == 3
}

fn for_row(game: Game, row: Int) -> Hint {
  answer = best_finish(game, row)[row]
  if game.rows[row]?.word == answer.word { return Hint { help: :slide, row, placement: answer } }

  stall = game.market.stalls[row]
  unsolved = stall.placements(answer.word)
    .first_where(placement => { not stall.survives_all(placement, game.market.trains) })
  placement = unsolved else answer
  if game.row_of(answer.word) is some(from) and takings.trades_all_day(game, from) {
    return Hint { help: :move(from), row, placement }
  }

  Hint { help: :word, row, placement }
}

// The finish that a hint for the stall `hinted` leads toward. Following the hint leaves that finish
// the best until the stall is right, which is why no stall needs more than two hints.
fn best_finish(game: Game, hinted: Int) -> List<Placement> {
  require 0 <= hinted < game.rows.size
  claim is_gentlest(game, result)
  claim every finish: List<Placement> {
    if is_finish_around(game, finish) { is_finish_around(game, result) }
  }

  claim every finish: List<Placement> {
    if is_finish_around(game, finish) and keeps_word(game, hinted, finish) {
      keeps_word(game, hinted, result)
    }
  }

  claim is_best(game, hinted, finishes.all(game.market), result)

  choices = finishes.all(game.market)
  prove every finish in choices { is_finish(game.market, finish) }
  prove choices.has(game.market.answers)
  best: read List<Placement>? = choices.min_by(finish => {
    (stalls_undone(game, finish), not keeps_word(game, hinted, finish), rarity(game.market, finish))
  })

  best else panic("a market's answers are a finish")
}

fn keeps_word(game: Game, row: Int, finish: [Placement]) -> Bool {
  require 0 <= row < game.rows.size and finish.size == game.rows.size

  game.rows[row]?.word == finish[row].word
}

fn stalls_undone(game: Game, finish: [Placement]) -> Size {
  require finish.size == game.rows.size
  claim result == undone(game, finish)
  claim if is_finish(game.market, finish) { (result == 0) == is_finish_around(game, finish) }

  var count: Size = 0
  for row, laid in game.rows {
    if laid != finish[row] and takings.trades_all_day(game, row) { count += 1 }
  }

  count
}

// These are in order of importance. The last puts off a rare word that can't be avoided.
fn rarity(market: Market, finish: List<Placement>) -> (Int, Bool, List<u8>) {
  require finish.size == market.stalls.size
  claim never panics

  rare = rare_readings(market, finish)
  (rare.sum(count => Int(count)), finish != market.answers, rare)
}

// How many of each stall's folds spell a rare word. A proof knows how bytes sort, but not Ints.
fn rare_readings(market: Market, finish: [Placement]) -> List<u8> {
  require finish.size == market.stalls.size
  claim never panics

  proof few_trains(market)
  List.filled_by(finish.size, row => {
    stall = market.stalls[row]
    u8(market.trains.count(train => not words.is_everyday(stall.reading(finish[row], train))))
  })
}
