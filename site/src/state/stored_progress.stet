// The words and stars that are really in the browser's storage, whichever tab saved them. To show
// them, use progress.stet, which adds what this tab couldn't save.
import json
import storage
import ../rules/played { Progress }
import ./writes { Write }

pub const key = "railway-market"

// The slot warns the player when a save fails. But it then keeps the value that it couldn't save,
// and stops hearing other tabs, so until a save works storage is read without it.
live slot = storage.slot(key, Progress {})
var read_without_slot: Progress? = none

pub live value = @read_without_slot else @slot.value

pub fn read_again() {
  @slot.read_again()
  @read_without_slot = if @slot.has_failed {
    json.try_decode<Progress>(Storage.get(:local, key) else "") else Progress {}
  } else {
    none
  }
}

// Returns whether it was saved.
pub fn save(wanted: Progress) -> Bool {
  @slot.set(wanted)
  read_again()
  not @slot.has_failed
}

pub fn writes_for(wanted: Progress) -> List<Write> {
  writes.changing(key, @value, wanted, @slot.is_unreadable)
}
