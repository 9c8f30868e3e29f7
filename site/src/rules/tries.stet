// The three tries at a prize fair, and the result that they come to.
import json { Json }
import time
import ./folding { Placement }
import ./game { Game }
import ./takings

pub const try_count = 3

// `traded` says whether each stall traded all day, and `date` is by the player's clock.
pub data Run { rows: List<Placement?>, traded: List<Bool>, date: time.Date }
pub Run is Json

pub type Try = hint | run(Run)
pub Try is Json

pub fn Try.is_win(self) -> Bool { self is :run(run) and run.traded.all(it => it) }

// The same run is one try, whatever its date. Hints can't be told apart.
fn Try.is_like(self, other: Try) -> Bool {
  match (self, other) {
    (:run(ours), :run(theirs)) => ours.rows == theirs.rows and ours.traded == theirs.traded
    (:hint, :hint) => true
    else => false
  }
}

pub table Award | title: Str {
  gold          | "Gold"
  silver        | "Silver"
  bronze        | "Bronze"
  no_rosette    | "No rosette"
}

// What it takes to run the trains.
pub type Terms = free | one_try | needs_every_stall

// The tries that have been used at one prize fair, in order.
pub type Card { pub readonly tries: List<Try> = [] }
  // There's no fourth try, and none after a win.
  claim @tries.size <= 3 and every i in 1..@tries.size { not @tries[i - 1].is_win() }
  claim every method { takes_nothing_back(old self, self) }

pub Card is Json

// No try is given back or rewritten, and a decided result stays as it is.
pub spec fn takes_nothing_back(was: Card, now: Card) -> Bool {
  was.tries.size <= now.tries.size
    and (every i, used in was.tries { now.tries[i] == used })
    and (was.award() is none or now.award() == was.award())
}

pub fn Card.new() -> Card {
  claim result.tries.is_empty()

  Card {}
}

pub fn Card.tries_left(self) -> Int { try_count - @tries.size }

spec fn Card.is_won_on(self, place: Int) -> Bool {
  @tries.get(place - 1) is some(used) and used.is_win()
}

// Returns none while the result is undecided.
pub fn Card.award(self) -> Award? {
  claim (result == :gold) == @is_won_on(1)
  claim (result == :silver) == @is_won_on(2)
  claim (result == :bronze) == @is_won_on(3)
  claim (result == :no_rosette) == (@tries.size == 3 and every used in @tries { not used.is_win() })

  match @tries.find_where(used => used.is_win()) {
    some(0) => :gold
    some(1) => :silver
    some(_) => :bronze
    none => if @tries.size == try_count { :no_rosette } else { none }
  }
}

// Whether there's a rosette that was won on or before this date.
pub fn Card.is_won_by(self, date: time.Date) -> Bool {
  claim result == any used in @tries { used.is_win() and used is :run(run) and run.date <= date }

  @tries.last() is some(last) and last.is_win() and last is :run(run) and run.date <= date
}

pub fn Card.terms(self, game: Game) -> Terms {
  spec is_full = every laid in game.rows { laid is not none }
  spec is_new = every used in @tries {
    if used is :run(run) { run.rows != game.rows }
  }

  claim (result == :needs_every_stall) == (@award() is none and not is_full)
  claim (result == :one_try) == (@award() is none and is_full and is_new)

  if @award() is not none { return :free }
  if game.rows.has(none) { return :needs_every_stall }
  if @tries.any(used => used is :run(run) and run.rows == game.rows) { :free } else { :one_try }
}

pub fn Card.count_run(edit self, game: Game, today: time.Date) {
  claim if old @terms(game) == :one_try {
    @tries.size == old @tries.size + 1
      and @tries.last() is some(:run(run))
      and run.rows == game.rows
      and run.date == today
      and run.traded.size == game.rows.size
      and every row, traded in run.traded { traded == takings.trades_all_day(game, row) }
  } else {
    identical(self, old self)
  }

  // A run that counts wins a rosette just when it earns three stars.
  claim if old @terms(game) == :one_try {
    (@award() is some(award) and award != :no_rosette) == takings.is_won(game)
  }

  if @terms(game) != :one_try { return }
  traded = List.filled_by(game.rows.size, row => takings.trades_all_day(game, row))
  @tries.push(:run(Run { rows: game.rows, traded, date: today }))
}

pub fn Card.count_hint(edit self) {
  claim if old @award() is none {
    @tries == old @tries + [Try.hint]
  } else {
    identical(self, old self)
  }

  if @award() is none { @tries.push(:hint) }
}

spec fn Card.times_used(self, used: Try) -> Int { @tries.count(it => it.is_like(used)) }

spec fn Card.begins(self, other: Card) -> Bool {
  @tries.size <= other.tries.size and every i, used in @tries { other.tries[i] == used }
}

// Whether this is `was` with the other browser's tries counted too.
pub spec fn Card.has_taken_in(self, was: Card, other: Card) -> Bool {
  takes_nothing_back(was, self)
    // A card that the other one has gone on from, such as an empty one, becomes just like it.
    and (if was.begins(other) { @tries == other.tries })
    // While there's a try left, none of the other's has been left out.
    and (if @award() is none {
      every used in other.tries { @times_used(used) >= other.times_used(used) }
    })
    // No try is made up, or counted more often than one of the browsers used it.
    and (every used in @tries { was.tries.has(used) or other.tries.has(used) })
    and (every used in @tries {
      @times_used(used) <= max(was.times_used(used), other.times_used(used))
    })
}

// Counts another browser's tries after these, until the result is decided. A try that both have
// counts once.
pub fn Card.take_in(edit self, other: Card) {
  claim @has_taken_in(old self, other)

  for i, used in other.tries {
    invariant takes_nothing_back(old self, self)
    invariant if (old self).begins(other) {
      @begins(other) and @tries.size == max(i, old @tries.size)
    }

    invariant if @award() is none {
      every kind: Try {
        @times_used(kind) >= other.tries[..i].count(it => it.is_like(kind))
      }
    }

    invariant every kept in @tries { (old @tries).has(kept) or other.tries.has(kept) }
    invariant every kind: Try {
      @times_used(kind) <= max((old self).times_used(kind), other.times_used(kind))
    }

    is_new = @tries.count(it => it.is_like(used)) <= other.tries[..i].count(it => it.is_like(used))
    if is_new and @award() is none { @tries.push(used) }
  }
}
