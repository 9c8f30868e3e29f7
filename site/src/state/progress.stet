// What this browser remembers of each market.
import json
import storage
import ../rules/days { days }
import ../rules/game { Game }
import ../rules/market { Market }
import ../rules/outings { Outing }
import ../rules/played { Progress, SavedMarket, SavedWord, key_of }
import ../rules/takings { Stars }
import ../rules/unsaved { Unsaved }
import ./writes { Write }

const slot_key = "railway-market"

live slot = storage.slot(slot_key, Progress {})
var unsaved = Unsaved()

// After a failed save, the slot keeps the value that it couldn't save and stops hearing other tabs.
// Until a save works, this has what's really in storage.
var found_in_storage: Progress? = none
live saved = @found_in_storage else @slot.value
live other_tabs = storage.watch(slot_key, on.outside_change: read_again())

fn read_again() {
  @slot.read_again()
  @found_in_storage = if @slot.has_failed {
    json.try_decode<Progress>(Storage.get(:local, slot_key) else "") else Progress {}
  } else {
    none
  }

  @unsaved.catch_up(@saved)
}

// This includes what another tab has saved without this one hearing of it.
pub fn newest() -> Progress {
  read_again()
  @unsaved.joined_to(@saved)
}

fn played(outing: Outing) -> SavedMarket? { @unsaved.market(key_of(outing), @saved) }

pub fn best(outing: Outing) -> Stars { played(outing)?.best else 0 }

pub fn has_been_played(outing: Outing) -> Bool { played(outing) is not none }

pub fn first_unfinished_day() -> Outing? {
  for number in 1..=days.size {
    if best(:day(number)) < 3 { return :day(number) }
  }

  none
}

// Saved words are laid again by the usual rules, so nothing in storage can break a stall.
pub fn saved_game(outing: Outing, market: Market) -> Game? {
  found = try played(outing)
  var game = Game.new(market)
  for laid in found.words { _ = game.lay(laid.word, laid.row, laid.start) }
  game
}

pub fn resume(outing: Outing) -> Game {
  fresh = outing.new_game()
  saved_game(outing, fresh.market) else fresh
}

fn words_of(game: Game) -> List<SavedWord> {
  var words = List<SavedWord>()
  for row, laid in game.rows {
    if laid is some(placement) {
      words.push(SavedWord { word: placement.word, row, start: placement.start })
    }
  }

  words
}

pub fn save_words(outing: Outing, game: Game) {
  save(outing, game, market => market.words = words_of(game))
}

// Only the best stars are kept. Any saved words stay, since another tab may have laid them while
// the trains ran.
pub fn save_stars(outing: Outing, game: Game, stars: Stars) {
  save(outing, game, market => market.best = max(market.best, stars))
}

fn save(outing: Outing, game: Game, change: fn(edit SavedMarket)) {
  read_again()
  var market = played(outing) else SavedMarket { words: words_of(game) }
  change(edit market)
  @unsaved.put(key_of(outing), market, @saved)
  _ = save_what_is_owed()
}

// Tries to save all that this tab hasn't, and returns whether it all is now.
pub fn save_what_is_owed() -> Bool {
  if @unsaved.is_empty() { return true }
  @slot.set(newest())
  if not @slot.has_failed { @unsaved = Unsaved() }
  read_again()
  not @slot.has_failed
}

pub fn writes_to_take_in(other: Progress) -> List<Write> {
  var joined = newest()
  joined.take_in(other)
  if joined == @saved { return [] }
  writes.replacing(slot_key, json.encode(joined), @slot.is_unreadable)
}
