// Saving under the slots' keys, for changes that mustn't happen unless they're saved. A slot would
// go on showing a value that it couldn't save, so these go straight to storage, where the slots
// hear of them.
import json { Json }

pub data Write { key: Text, text: Text }

// Text that can't be read is copied aside before it's written over, as a slot would do.
fn putting_aside(key: Str, is_unreadable: Bool) -> List<Write> {
  if is_unreadable and Storage.get(:local, key) is some(text) {
    [Write { key: "{key}.unread", text }]
  } else {
    []
  }
}

// The writes that change what's stored to what's wanted. The copy that's put aside is one of them,
// so `make_all` refuses the change if there's no room for that.
pub fn changing<T: Json + Equal>(
  key: Str,
  stored: T,
  wanted: T,
  is_unreadable: Bool,
) -> List<Write> {
  if wanted == stored { return [] }
  putting_aside(key, is_unreadable) + [Write { key, text: json.encode(wanted) }]
}

// Saves one value, even if there's no room to put a copy aside, and returns whether it was saved.
pub fn overwrite<T: Json>(key: Str, wanted: T, is_unreadable: Bool) -> Bool {
  _ = make_all(putting_aside(key, is_unreadable))
  Storage.set(:local, key, json.encode(wanted))
}

// Returns false if the browser refuses one, and then puts back what the earlier ones replaced. That
// goes from the last to the first, so it never needs more room than was in use a moment ago.
pub fn make_all(writes: [Write]) -> Bool {
  replaced = writes.map(write => Storage.get(:local, write.key))
  for i, write in writes {
    if Storage.set(:local, write.key, write.text) { continue }
    for made in reverse 0..i { _ = Storage.set(:local, writes[made].key, replaced[made]) }
    return false
  }

  true
}
