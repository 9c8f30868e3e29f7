// The page's few sounds, which are made as they're needed.
import storage
import ../rules/folding { Train }
import ./speaker { Note, Speaker }

live muted = storage.slot("railway-market-muted", false)
pub live is_on = not @muted.value

pub fn toggle() { @muted.set(@is_on) }

fn note(frequency: F64, length: F64, delay: F64 = 0.0, loudness: F64 = 0.08) {
  if @is_on { Speaker.play(Note { frequency, length, delay, loudness }) }
}

pub fn clack() { note(310.0, 0.05) }

// Two blasts of a chord, which is lower for a wider train.
pub fn whistle(train: Train) {
  root = 700.0 - 100.0 * F64(train.width)
  for ratio in [1.0, 1.19, 1.5] {
    note(root * ratio, 0.18, loudness: 0.04)
    note(root * ratio, 0.55, delay: 0.22, loudness: 0.04)
  }
}

const scale = [523.25, 587.33, 659.25, 783.99, 880.0]

// The stalls that trade play a rising tune as the train goes down them.
pub fn verdict(row: Int, is_trading: Bool) {
  if not is_trading { return note(130.0, 0.25, loudness: 0.14) }
  note(scale[row % scale.size], 0.12)
  note(2.0 * scale[row % scale.size], 0.4, delay: 0.07, loudness: 0.05)
}

pub fn fanfare() {
  for i, frequency in [523.25, 659.25, 783.99, 1046.5] {
    note(frequency, 0.5, delay: 0.12 * F64(i))
  }
}
