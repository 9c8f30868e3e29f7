// Taking progress to another browser, in a file.
import ../rules/backup { Backup }
import ./prizes
import ./progress
import ./travel

pub fn save() {
  claim never uses Storage.set

  text = Backup.of(progress.newest(), prizes.newest()).text()
  Files.download(Files.from_bytes(backup.file_name(travel.today()), "application/json", text))
}
