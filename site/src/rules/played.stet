// The words and the best stars of each market that's been played.
import json { Json }
import ./game { Game }
import ./market { Market }
import ./outings { Outing }
import ./takings { Stars }

pub data SavedWord { word: Text, row: Int, start: Int }
pub SavedWord is Json

pub data SavedMarket { best: Stars = 0, words: List<SavedWord> = [] }
pub SavedMarket is Json

pub data Progress { markets: Map<Text, SavedMarket> = Map() }
pub Progress is Json

pub fn key_of(outing: Outing) -> Text {
  match outing {
    :day(number) => "day {number}"
    :fair(number) => "fair {number}"
    :prize(number) => "prize {number}"
  }
}

pub fn words_of(game: Game) -> List<SavedWord> {
  var words = List<SavedWord>()
  for row, laid in game.rows {
    if laid is some(placement) {
      words.push(SavedWord { word: placement.word, row, start: placement.start })
    }
  }

  words
}

// Saved words are laid again by the usual rules, so nothing in storage can break a stall.
pub fn game_of(words: [SavedWord], market: Market) -> Game {
  var game = Game.new(market)
  for laid in words { _ = game.lay(laid.word, laid.row, laid.start) }
  game
}

// Each of the other browser's markets brings its words, and keeps the better stars.
pub fn Progress.take_in(edit self, other: Progress) {
  claim every key: Text {
    if other.markets.get(key) is some(theirs) {
      @markets.get(key) is some(now)
        and now.words == theirs.words
        and now.best == max(old @markets.get(key)?.best else 0, theirs.best)
    } else {
      @markets.get(key) == old @markets.get(key)
    }
  }

  for key, theirs in other.markets {
    best = max(@markets.get(key)?.best else 0, theirs.best)
    @markets[key] = SavedMarket { best, words: theirs.words }
  }
}
