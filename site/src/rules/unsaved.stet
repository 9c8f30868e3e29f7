// What a tab has played and not yet saved, and how that joins what other tabs have saved.
import ./played { Progress, SavedMarket, SavedWord }

// `in_place_of` is the words that were saved for the market when this tab last knew.
data Owed { market: SavedMarket, in_place_of: List<SavedWord>? }

// The better stars are kept, and unsaved words give way to any that have been saved since.
fn Owed.joined_to(self, saved: read SavedMarket?) -> SavedMarket {
  claim result.best == max(@market.best, saved?.best else 0)
  claim if saved is some(theirs) and theirs.words != @in_place_of {
    result.words == theirs.words
  } else {
    result.words == @market.words
  }

  theirs = saved else return @market
  words = if theirs.words == @in_place_of { copy @market.words } else { copy theirs.words }
  SavedMarket { best: max(@market.best, theirs.best), words }
}

pub type Unsaved { owed: Map<Text, Owed> = Map() }

pub fn Unsaved.new() -> Unsaved { Unsaved {} }

pub fn Unsaved.is_empty(self) -> Bool { @owed.is_empty() }

// A market as this tab has it.
pub fn Unsaved.market(self, key: Str, saved: Progress) -> SavedMarket? {
  // No saved market or star is ever lost, and one that this tab owes nothing to is just as saved.
  claim if saved.markets.get(key) is some(theirs) {
    result is some(ours) and ours.best >= theirs.best
  }

  claim if @owed.get(key) is some(ours) {
    result == ours.joined_to(saved.markets.get(key))
  } else {
    result == saved.markets.get(key)
  }

  owed = @owed.get(key) else return saved.markets.get(key)
  owed.joined_to(saved.markets.get(key))
}

// All the markets as this tab has them.
pub fn Unsaved.joined_to(self, saved: Progress) -> Progress {
  claim every key: Text { result.markets.get(key) == @market(key, saved) }

  var joined = saved
  for key, owed in @owed { joined.markets[key] = owed.joined_to(saved.markets.get(key)) }
  joined
}

pub fn Unsaved.put(edit self, key: Str, market: SavedMarket, saved: Progress) {
  claim @market(key, saved) is some(now)
    and now.words == market.words
    and now.best == max(market.best, saved.markets.get(key)?.best else 0)
  claim every other: Text { other == key or @owed.get(other) == old @owed.get(other) }

  @owed[key] = Owed { market, in_place_of: saved.markets.get(key)?.words }
}

// Forgets the words that have given way, so that they don't return if the saved ones change back.
pub fn Unsaved.catch_up(edit self, saved: Progress) {
  claim every key: Text { @market(key, saved) == (old self).market(key, saved) }

  for key, edit owed in @owed {
    theirs: read SavedMarket? = saved.markets.get(key)
    owed = Owed { market: owed.joined_to(theirs), in_place_of: theirs?.words }
  }
}
