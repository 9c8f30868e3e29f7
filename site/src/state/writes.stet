// Saving several of the slots' keys, all or none. A slot would go on showing a value that it
// couldn't save, so these go straight to storage, where the slots hear of them.

pub data Write { key: Text, text: Text }

// What can't be read is put aside first, as a slot would do.
pub fn replacing(key: Str, text: Str, is_unreadable: Bool) -> List<Write> {
  write = Write { key, text }
  if is_unreadable and Storage.get(:local, key) is some(unread) {
    [Write { key: "{key}.unread", text: unread }, write]
  } else {
    [write]
  }
}

// Returns false if the browser refuses one, and then puts back what the earlier ones replaced. That
// goes from the last to the first, so it never needs more room than was in use a moment ago.
pub fn make_all(writes: [Write]) -> Bool {
  replaced = writes.map(write => Storage.get(:local, write.key))
  for i, write in writes {
    if Storage.set(:local, write.key, write.text) { continue }
    for made in reverse 0..i { _ = Storage.set(:local, writes[made].key, replaced[made]) }
    return false
  }

  true
}
