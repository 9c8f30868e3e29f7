// The built-in words. A train can only meet a word from the stock, so the dictionary holds just
// those and the English words that a train can leave of them. Whoever adds to the stock has to add
// what its folds spell to one of the other two lists. Any change to them changes the fairs.
import ./folding { Word }

const stock_text: Str = embed "words/stock.txt"
const everyday_text: Str = embed "words/everyday.txt"
const rare_text: Str = embed "words/rare.txt"

fn list_of(text: Str) -> List<Text> {
  var found = List<Text>()
  for word in text.words() { found.push(word) }
  found
}

// The words that a market can hand to the player.
pub const stock: List<Word> = list_of(stock_text).map(word => Word(word))

const everyday: Set<Text> = Set.of(list_of(stock_text) + list_of(everyday_text))
const rare: Set<Text> = Set.of(list_of(rare_text))

// A rare word keeps a stall trading like any other, but a generated puzzle never depends on one.
pub fn is_everyday(text: Str) -> Bool { everyday.has(text) }

pub fn is_word(text: Str) -> Bool { is_everyday(text) or rare.has(text) }
