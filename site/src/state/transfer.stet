// Taking progress to another browser, in a file.
import widgets/toasts
import ../rules/backup { Backup, Refusal }
import ./progress
import ./stored_progress
import ./stored_tries
import ./travel
import ./writes

pub fn save() {
  claim never uses Storage.set

  text = Backup.of(progress.newest(), stored_tries.newest()).text()
  Files.download(Files.from_bytes(backup.file_name(travel.today()), "application/json", text))
}

pub action load(file: File) {
  queue if running

  text = await Files.read_text(file) else return refuse(:not_progress)
  loaded = Backup.read(text) catch refusal { return refuse(refusal) }
  if not keep(loaded) { return refuse(:not_kept) }
  count = loaded.progress.markets.size
  toasts.show("Loaded {count.with_noun("market", "markets")}.", kind: :success)
}

fn keep(loaded: Backup) -> Bool {
  // Unsaved moves go first, so that the file's words replace them as they do any others.
  if not progress.save_what_is_owed() { return false }

  var tries = stored_tries.newest(), markets = progress.newest()
  tries.take_in(loaded.prizes)
  markets.take_in(loaded.progress)

  // The tries go first, so that a file's answers never get here without the tries that found them.
  writes.make_all(stored_tries.writes_for(tries) + stored_progress.writes_for(markets))
}

fn refuse(refusal: Refusal) { toasts.show(refusal.reason, kind: :warning, duration: 10s) }
