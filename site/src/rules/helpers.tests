import codec
import sha256
import ./days { days }
import ./folding { Placement, Train }
import ./game { Game }
import ./market { Stall }

// A day with all its stalls bare. Days are counted from 1, as they are on the page.
pub fn game_of_day(number: Int) -> Game {
  Game.new(days[number - 1].market() else panic("day {number} has no market"))
}

// This reads a stall letter by letter, without the game's own folding.
pub fn plain_reading(stall: Stall, placement: Placement, train: Train) -> Text {
  // These are in half columns, so that a train of even width has a whole number for its middle.
  lean = if stall.crossing.lean == :left { -1 } else { 1 }
  middle = 2 * stall.crossing.rails + (if train.width % 2 == 0 { lean } else { 0 })
  var reading = ""
  for i, letter in placement.word.bytes {
    if (2 * (placement.start + i) - middle).abs() > train.width { reading.push(letter) }
  }

  reading
}

pub fn digest(text: Str) -> Text { codec.hex(sha256.sha256(text))[..16] }
