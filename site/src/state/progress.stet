// Each market's words and best stars, as this tab has them. That's what is in storage, with
// anything that the tab couldn't save laid over it.
import storage
import ../rules/days { days }
import ../rules/game { Game }
import ../rules/market { Market }
import ../rules/outings { Outing }
import ../rules/played { Progress, SavedMarket, game_of, key_of, words_of }
import ../rules/takings { Stars }
import ../rules/unsaved { Unsaved }
import ./stored_progress

// This is empty unless a save has failed.
var unsaved = Unsaved()

// Nothing reads this, but a watch only runs while a live value holds it. After a failed save it's
// the only way that this tab hears of another's.
live watch_on_other_tabs = storage.watch(stored_progress.key, on.outside_change: catch_up())

fn catch_up() {
  stored_progress.read_again()
  @unsaved.catch_up(stored_progress.value)
}

// All the markets, including what another tab has saved without this one hearing of it.
pub fn newest() -> Progress {
  catch_up()
  @unsaved.joined_to(stored_progress.value)
}

fn played(outing: Outing) -> SavedMarket? { @unsaved.market(key_of(outing), stored_progress.value) }

pub fn best(outing: Outing) -> Stars { played(outing)?.best else 0 }

pub fn has_been_played(outing: Outing) -> Bool { played(outing) is not none }

pub fn first_unfinished_day() -> Outing? {
  for number in 1..=days.size {
    if best(:day(number)) < 3 { return :day(number) }
  }

  none
}

pub fn saved_game(outing: Outing, market: Market) -> Game? {
  game_of(try played(outing)?.words, market)
}

pub fn resume(outing: Outing) -> Game {
  fresh = outing.new_game()
  saved_game(outing, fresh.market) else fresh
}

pub fn save_words(outing: Outing, game: Game) {
  save(outing, game, market => market.words = words_of(game))
}

// Only the best stars are kept. Any saved words stay, since another tab may have laid them while
// the trains ran.
pub fn save_stars(outing: Outing, game: Game, stars: Stars) {
  save(outing, game, market => market.best = max(market.best, stars))
}

fn save(outing: Outing, game: Game, change: fn(edit SavedMarket)) {
  catch_up()
  var market = played(outing) else SavedMarket { words: words_of(game) }
  change(edit market)
  @unsaved.put(key_of(outing), market, stored_progress.value)
  _ = save_what_is_owed()
}

// Tries to save all that this tab hasn't, and returns whether it all is now.
pub fn save_what_is_owed() -> Bool {
  if @unsaved.is_empty() { return true }
  if not stored_progress.save(newest()) { return false }
  @unsaved = Unsaved()
  true
}
