// The tries that this browser has used at prize fairs. They're saved apart from the words, so that
// no move in another tab can overwrite one. The slot is only read, since a try that isn't saved
// mustn't be shown.
import storage
import ../rules/prize_record { Record }
import ./writes { Write }

const key = "railway-market-prizes"

live slot = storage.slot(key, Record())

pub live record = @slot.value

// This includes what another tab has saved without this one hearing of it.
pub fn newest() -> Record {
  @slot.read_again()
  @slot.value
}

// Returns whether the try was saved. Unlike a load, it goes ahead when there's no room to put
// unreadable tries aside, or else no prize fair could be played in this browser again.
pub fn save(count: fn(edit Record)) -> Bool {
  var counted = newest()
  count(edit counted)
  writes.overwrite(key, counted, @slot.is_unreadable)
}

pub fn writes_for(wanted: Record) -> List<Write> {
  writes.changing(key, @record, wanted, @slot.is_unreadable)
}
