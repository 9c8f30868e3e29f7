import test_tabs { BrowserTab, css }
import ./state/speaker { Note, Speaker }

pub data Silence {}

pub Silence is Speaker {
  fn play(self, _note: Note) {}
}

// Lays a word from the cart without dragging it. Stalls are counted from 1, as they are on the
// page.
pub fn lay(tab: BrowserTab, word: Str, stall: Int) {
  tab.click(word)
  tab.click("Lay {word} on stall {stall}")
}

// The letters of a laid word that some train will fold.
pub fn hinged(tab: BrowserTab, word: Str) -> Text {
  tab.texts(css("#laid-{word.lower_ascii()} .hinged")).join("")
}

// These go along the timetable's rows.
pub fn readings(tab: BrowserTab) -> List<Text> { tab.texts(css("td .reading")) }

pub fn verdicts(tab: BrowserTab) -> List<Text> { tab.texts(css("td .verdict")) }

pub fn run_trains(tab: BrowserTab) {
  tab.click("Run the trains")
  tab.click("Skip to the end")
}
