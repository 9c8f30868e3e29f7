// Why no stall needs more than two hints. Following a hint only ever narrows the gentlest finishes,
// so a stall that a hint has made right is never undone. And while any stall has had its word but
// not its fold, every hint leads toward the same finish, so that stall's next hint is its last.
part of hints

// The stall is right, and no gentlest finish would change it.
spec fn is_settled(game: Game, row: Int) -> Bool {
  takings.trades_all_day(game, row) and every finish: List<Placement> {
    if is_gentlest(game, finish) { game.rows[row] == finish[row] }
  }
}

spec fn is_plainest_gentlest(
  game: Game,
  choices: [List<Placement>],
  goal: List<Placement>,
) -> Bool {
  is_gentlest(game, goal) and every other: List<Placement> {
    if is_gentlest(game, other) { is_as_plain(game.market, choices, goal, other) }
  }
}

// The stall has the goal's word but not its fold, and no stall above it can draw the hints away.
spec fn awaits_fold(
  game: Game,
  choices: [List<Placement>],
  goal: List<Placement>,
  row: Int,
) -> Bool {
  is_plainest_gentlest(game, choices, goal)
    and not takings.trades_all_day(game, row)
    and keeps_word(game, row, goal)
    and every above in 0..row {
      takings.trades_all_day(game, above)
        or game.rows[above] is none
        or keeps_word(game, above, goal)
    }
}

// `given` counts each stall's hints so far, and `goal` is the finish that the latest led toward.
spec fn is_on_course(
  game: Game,
  choices: [List<Placement>],
  goal: List<Placement>,
  given: [Int],
) -> Bool {
  given.size == game.rows.size and every row, count in given {
    count == 0
      or (1 <= count <= 2 and is_settled(game, row))
      or (count == 1 and awaits_fold(game, choices, goal, row))
  }
}

// Whether `after` is `before` with a hint followed, which was a step toward `goal`.
spec fn has_followed(before: Game, after: Game, hint: Hint, goal: List<Placement>) -> Bool {
  0 <= hint.row < before.rows.size
    and is_gentlest(before, goal)
    and is_step_toward(before, hint, goal)
    and not takings.trades_all_day(before, hint.row)
    and identical(after.market, before.market)
    and after.rows[hint.row] == hint.placement
    and every row, laid in before.rows {
      row == hint.row
        or after.rows[row] == if laid?.word == hint.placement.word { none } else { laid }
    }
}

// Only the stall that the word goes to and the one that it leaves can count differently.
proof fn undone_changes(
  before: Game,
  after: Game,
  hint: Hint,
  goal: List<Placement>,
  finish: List<Placement>,
  count: Int,
) {
  require has_followed(before, after, hint, goal) and finish.size == before.rows.size
  require 0 <= count <= before.rows.size
  decreases count
  claim range_list(0, count).count(row => undoes(after, finish, row))
    == range_list(0, count).count(row => undoes(before, finish, row))
      + Int(hint.row < count and undoes(after, finish, hint.row))
      - Int(
        before.row_of(hint.placement.word) is some(from)
          and from < count
          and undoes(before, finish, from)
      )

  if count > 0 {
    undone_changes(before, after, hint, goal, finish, count - 1)
    last = count - 1
    prove if last != hint.row and before.row_of(hint.placement.word) != last {
      undoes(after, finish, last) == undoes(before, finish, last)
    }

    prove if last != hint.row and before.row_of(hint.placement.word) == last {
      not undoes(after, finish, last)
    }
  }
}

proof fn gentlest_narrow(before: Game, after: Game, hint: Hint, goal: List<Placement>) {
  require has_followed(before, after, hint, goal)
  claim is_gentlest(after, goal)
  claim every finish: List<Placement> {
    if is_gentlest(after, finish) {
      is_gentlest(before, finish) and not undoes(after, finish, hint.row)
    }
  }

  prove if before.row_of(hint.placement.word) is some(from) {
    undoes(before, goal, from) == takings.trades_all_day(before, from)
  }

  undone_changes(before, after, hint, goal, goal, before.rows.size)
  prove every finish: List<Placement> {
    if is_finish(before.market, finish) {
      undone(after, finish) - undone(after, goal)
        >= undone(before, finish) - undone(before, goal) + Int(undoes(after, finish, hint.row))
    }
  } by {
    undone_changes(before, after, hint, goal, finish, before.rows.size)
  }
}

proof fn stays_settled(before: Game, after: Game, hint: Hint, goal: List<Placement>, row: Int) {
  require has_followed(before, after, hint, goal) and 0 <= row < before.rows.size
  claim if is_settled(before, row) { is_settled(after, row) }
  claim if row == hint.row and hint.placement == goal[row] { is_settled(after, row) }

  gentlest_narrow(before, after, hint, goal)
}

proof fn comes_to_await_fold(
  before: Game,
  after: Game,
  choices: [List<Placement>],
  hint: Hint,
  goal: List<Placement>,
  row: Int,
) {
  require has_followed(before, after, hint, goal) and 0 <= row < before.rows.size
  require is_best(before, hint.row, choices, goal)
  require every above in 0..hint.row { takings.trades_all_day(before, above) }
  require if row == hint.row {
    hint.placement != goal[row]
  } else {
    awaits_fold(before, choices, goal, row)
  }

  claim awaits_fold(after, choices, goal, row)

  gentlest_narrow(before, after, hint, goal)
  prove is_plainest_gentlest(after, choices, goal)

  prove every above in 0..row {
    takings.trades_all_day(after, above)
      or after.rows[above] is none
      or keeps_word(after, above, goal)
  }
}

proof fn stays_on_course(
  before: Game,
  after: Game,
  choices: [List<Placement>],
  hint: Hint,
  goal: List<Placement>,
  best: List<Placement>,
  given: [Int],
) {
  require every laid: List<Placement> { choices.has(laid) == is_finish(before.market, laid) }
  require is_on_course(before, choices, goal, given) and has_followed(before, after, hint, best)
  require is_best(before, hint.row, choices, best)
  require every above in 0..hint.row { takings.trades_all_day(before, above) }
  claim is_on_course(after, choices, best, given.with_item_at(hint.row, given[hint.row] + 1))

  // While any stall awaits its fold, this hint leads toward the same finish as the last one did.
  prove every row, count in given {
    if count > 0 and not is_settled(before, row) { best == goal }
  }

  prove every row in 0..given.size {
    if is_settled(before, row) or (row == hint.row and hint.placement == best[row]) {
      is_settled(after, row)
    }
  } by {
    stays_settled(before, after, hint, best, row)
  }

  prove every row, count in given {
    if (if row == hint.row {
      hint.placement != best[row]
    } else {
      count > 0 and not is_settled(before, row)
    }) {
      awaits_fold(after, choices, best, row)
    }
  } by {
    comes_to_await_fold(before, after, choices, hint, best, row)
  }
}

// Each of a market's trains is wider than the last, so there are four at most.
proof fn few_trains(market: Market) { claim market.trains.size <= 4 }
