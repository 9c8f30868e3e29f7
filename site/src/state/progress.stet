// What this browser remembers of each market.
import json { Json }
import storage
import ../rules/days { days }
import ../rules/game { Game }
import ../rules/outings { Outing }
import ../rules/takings { Stars }

data SavedWord { word: Text, row: Int, start: Int }
SavedWord is Json

data SavedMarket { best: Stars = 0, words: List<SavedWord> = [] }
SavedMarket is Json

data Progress { markets: Map<Text, SavedMarket> = Map() }
Progress is Json

live saved = storage.slot("railway-market", Progress {})

fn key_of(outing: Outing) -> Text {
  match outing {
    :day(number) => "day {number}"
    :fair(number) => "fair {number}"
  }
}

pub fn best(outing: Outing) -> Stars { @saved.value.markets.get(key_of(outing))?.best else 0 }

pub fn first_unfinished_day() -> Outing? {
  for number in 1..=days.size {
    if best(:day(number)) < 3 { return :day(number) }
  }

  none
}

// Saved words are laid again by the usual rules, so nothing in storage can break a stall.
pub fn resume(outing: Outing) -> Game {
  fresh = outing.new_game()
  market = @saved.value.markets.get(key_of(outing)) else return fresh
  var game = Game.new(fresh.market)
  for laid in market.words { _ = game.lay(laid.word, laid.row, laid.start) }
  game
}

// `stars` is what the trains gave, if they've just run. Only the best is kept.
pub fn save(outing: Outing, game: Game, stars: Stars = 0) {
  var words = List<SavedWord>()
  for row, laid in game.rows {
    if laid is some(placement) {
      words.push(SavedWord { word: placement.word, row, start: placement.start })
    }
  }

  key = key_of(outing)
  @saved.change(it => {
    edit market = it.markets.get_or_insert(key, SavedMarket {})
    market.words = copy words
    market.best = max(market.best, stars)
  })
}
