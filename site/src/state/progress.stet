// What this browser remembers of each market.
import json
import storage
import ../rules/days { days }
import ../rules/game { Game }
import ../rules/market { Market }
import ../rules/outings { Outing }
import ../rules/played { Progress, SavedMarket, SavedWord, key_of }
import ../rules/takings { Stars }
import ./writes { Write }

const slot_key = "railway-market"

live saved = storage.slot(slot_key, Progress {})

// This includes what another tab has saved without this one hearing of it.
pub fn newest() -> Progress {
  @saved.read_again()
  @saved.value
}

pub fn best(outing: Outing) -> Stars { @saved.value.markets.get(key_of(outing))?.best else 0 }

pub fn has_been_played(outing: Outing) -> Bool { @saved.value.markets.has(key_of(outing)) }

pub fn first_unfinished_day() -> Outing? {
  for number in 1..=days.size {
    if best(:day(number)) < 3 { return :day(number) }
  }

  none
}

// Saved words are laid again by the usual rules, so nothing in storage can break a stall.
pub fn saved_game(outing: Outing, market: Market) -> Game? {
  found = try @saved.value.markets.get(key_of(outing))
  var game = Game.new(market)
  for laid in found.words { _ = game.lay(laid.word, laid.row, laid.start) }
  game
}

pub fn resume(outing: Outing) -> Game {
  fresh = outing.new_game()
  saved_game(outing, fresh.market) else fresh
}

fn words_of(game: Game) -> List<SavedWord> {
  var words = List<SavedWord>()
  for row, laid in game.rows {
    if laid is some(placement) {
      words.push(SavedWord { word: placement.word, row, start: placement.start })
    }
  }

  words
}

pub fn save_words(outing: Outing, game: Game) {
  (key, words) = (key_of(outing), words_of(game))
  @saved.change(it => it.markets.get_or_insert(key, SavedMarket {}).words = copy words)
}

// Only the best stars are kept. Any saved words stay, since another tab may have laid them while
// the trains ran.
pub fn save_stars(outing: Outing, game: Game, stars: Stars) {
  (key, words) = (key_of(outing), words_of(game))
  @saved.change(it => {
    edit market = it.markets.get_or_insert(key, SavedMarket { words })
    market.best = max(market.best, stars)
  })
}

// Tries again to save any moves that couldn't be, and returns whether they all are now.
pub fn save_what_is_owed() -> Bool {
  if @saved.has_failed {
    @saved.change(_ => {})
  }

  not @saved.has_failed
}

pub fn writes_to_take_in(other: Progress) -> List<Write> {
  var joined = newest()
  joined.take_in(other)
  if joined == @saved.value { return [] }
  writes.replacing(slot_key, json.encode(joined), @saved.is_unreadable)
}
