// The file that takes a player's progress to another browser.
import json { Json }
import time
import ./days { days }
import ./fair_parts { stall_count }
import ./played { Progress, SavedMarket, key_of }
import ./prize_record { Record }

const this_game = "The Railway Market"

// `progress` has every market in the file, and `prizes` has the tries of those that are prize
// fairs.
pub data Backup { game: Text, progress: Progress, prizes: Record }
pub Backup is Json { is_saved = true }

pub table Refusal | reason: Str {
  empty           | "That file is empty."
  not_progress    | "That file isn't saved progress from The Railway Market."
  damaged         | "That file is cut short or damaged."
  not_kept        | "Progress can't be saved on this device just now, so nothing was loaded."
}

pub fn file_name(today: time.Date) -> Text { "railway-market-{today}.json" }

pub fn Backup.of(take progress: Progress, take prizes: Record) -> Backup {
  claim result.game == this_game and result.prizes == old prizes
  claim every key, market in old progress.markets { result.progress.markets.get(key) == market }
  claim every number, _ in result.prizes.cards {
    result.progress.markets.has(key_of(:prize(number)))
  }

  // A try can have been saved when its words weren't.
  for number, _ in prizes.cards {
    _ = progress.markets.get_or_insert(key_of(:prize(number)), SavedMarket {})
  }

  Backup { game: this_game, progress, prizes }
}

pub fn Backup.text(self) -> Text {
  claim json.try_decode<Backup>(result) == self

  json.encode(self)
}

pub fn Backup.read(text: Str) -> Backup {
  claim succeeds == (json.try_decode<Backup>(text) is some(found) and found.is_sound())
  claim if succeeds { json.try_decode<Backup>(text) == result }

  if json.try_decode<Backup>(text) is some(backup) and backup.is_sound() { return backup }
  if text.is_blank() { fail Refusal.empty }

  // Every file begins by naming the game.
  opening = "\{\"game\":\"{this_game}\""
  if text.starts_with(opening) or opening.starts_with(text) { fail Refusal.damaged }
  fail Refusal.not_progress
}

// Whether this has the shape of what the page saves. Its words aren't looked at, since they're laid
// by the usual rules when their market opens.
fn Backup.is_sound(self) -> Bool {
  @game == this_game
    and @progress.markets.all((key, _) => names_a_market(key))
    and @prizes.cards.all((number, card) => {
      @progress.markets.has(key_of(:prize(number))) and card.tries.all(used => {
        used is not :run(run) or (run.rows.size == stall_count and run.traded.size == stall_count)
      })
    })
}

fn names_a_market(key: Str) -> Bool {
  number = key.cut(' ').1?.parse_digits(10) else return false
  key == key_of(:fair(number))
    or key == key_of(:prize(number))
    or (key == key_of(:day(number)) and 1 <= number <= days.size)
}
