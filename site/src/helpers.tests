// Playing the page and reading it back. For where things are on it, see layout_helpers.tests.
import test_tabs { BrowserTab, css, role, wait }
import ./rules/folding { Placement }
import ./rules/market { Market }
import ./rules/played { SavedWord }
import ./rules/prize_fairs
import ./state/speaker { Note, Speaker }

pub data Silence {}

pub Silence is Speaker {
  fn play(self, _note: Note) {}
}

// Lays a word from the cart without dragging it. Stalls are counted from 1, as they are on the
// page.
pub fn lay(tab: BrowserTab, word: Str, stall: Int) {
  tab.click(word)
  tab.click("Lay {word} on stall {stall}")
}

// The letters of a laid word that some train will fold.
pub fn hinged(tab: BrowserTab, word: Str) -> Text {
  tab.texts(css("#laid-{word.lower_ascii()} .hinged")).join("")
}

// These go along the timetable's rows, which a phone shows below the stalls.
pub fn readings(tab: BrowserTab) -> List<Text> { tab.texts(css(".entry .reading")) }

pub fn verdicts(tab: BrowserTab) -> List<Text> { tab.texts(css("td .verdict")) }

pub fn run_trains(tab: BrowserTab) {
  tab.click("Run the trains")
  tab.click("Skip to the end")
}

// Two hints for each stall are always enough. They have to be free, so this won't do at a prize
// fair until its result is decided.
pub fn follow_hints(tab: BrowserTab) {
  for _ in 0..2 * tab.count(css(".frame")) { tab.click("Hint") }
}

pub fn win(tab: BrowserTab) {
  follow_hints(tab)
  run_trains(tab)
  expect tab.is_visible("Every stall traded all day!")
}

// The name of the market that's open.
pub fn title(tab: BrowserTab) -> Text { tab.texts(css(".notice h2")).join("") }

// The best stars of the market that's open.
pub fn best_stars(tab: BrowserTab) -> Int {
  label = tab.attribute(css(".notice .stars"), "aria-label")
  label?.strip_suffix(" of 3 stars")?.to_int() else panic("the stars have no label")
}

pub fn hold_key(tab: BrowserTab, key: Str, repeats: Int) {
  tab.key_down(key)
  for _ in 0..repeats { tab.key_repeat(key) }
  tab.key_up(key)
}

// The column of a laid word's first letter.
pub fn start_of(tab: BrowserTab, word: Str) -> Int {
  tab.attribute(css("#laid-{word}"), "aria-valuenow")?.to_int() else panic("{word} isn't laid")
}

// The words that the page shows on the stalls, from the top. Rows are counted from 0.
pub fn laid_words(tab: BrowserTab) -> List<SavedWord> {
  var laid = List<SavedWord>()
  for row in 0..tab.count(css(".frame")) {
    [letters] = tab.texts(css(".word.stall-{row}")) else continue
    word = letters.replace(" ", "").lower_ascii()
    laid.push(SavedWord { word, row, start: start_of(tab, word) })
  }

  laid
}

// Just their names, as the page writes them.
pub fn laid_names(tab: BrowserTab) -> List<Text> {
  laid_words(tab).map(it => it.word.upper_ascii())
}

// Puts a word on a stall by clicks, unless it's there already, and slides it to its place.
pub fn place(tab: BrowserTab, placement: Placement, stall: Int) {
  name = placement.word.upper_ascii()
  if not tab.is_visible("{name} on stall {stall}") { lay(tab, name, stall) }
  while start_of(tab, placement.word) < placement.start { tab.click("Slide {name} right") }
  while start_of(tab, placement.word) > placement.start { tab.click("Slide {name} left") }
}

// A prize fair's answers, but with a spare on each of the `wrong` stalls.
pub fn arrangement(fair: Market, wrong: [Int]) -> List<Placement> {
  spares = fair.cart.filter(word => not fair.answers.any(answer => answer.word == word))
  var laid = copy fair.answers
  for i, stall in wrong {
    laid[stall - 1] = fair.stalls[stall - 1].placements(spares[i])[0]
  }

  laid
}

pub fn fill(tab: BrowserTab, prize: Int, wrong: List<Int> = []) {
  for row, placement in arrangement(prize_fairs.market(prize), wrong) {
    place(tab, placement, row + 1)
  }
}

// This is empty once the result is shown.
pub fn tries_left(tab: BrowserTab) -> Text { tab.texts(css(".tries .left")).join("") }

pub fn tries_used(tab: BrowserTab) -> Int { tab.count(css(".tries .used")) }

// This is empty while the result is undecided.
pub fn award(tab: BrowserTab) -> Text { tab.texts(css(".tries .award")).join("") }

pub fn buy_hint(tab: BrowserTab) {
  tab.click("Hint")
  tab.click("Use a try")
}

// All that the page shows at each of these addresses.
pub fn screens(tab: BrowserTab, addresses: [Str]) -> List<Text> {
  addresses.map(address => {
    tab.visit(address)
    tab.screen()
  })
}

// This starts and ends with Markets closed.
pub fn save_file(tab: BrowserTab) -> Text {
  for button in ["Markets", "Save progress", "Close"] { tab.click(button) }
  tab.downloads().last()?.text() else panic("nothing was downloaded")
}

// Chooses a file while Markets is open, and returns the messages that the page then shows.
pub fn choose_file(tab: BrowserTab, contents: [u8]) -> ignorable Text {
  tab.add_file("chosen.json", "application/json", contents)
  tab.type(css("input[type=file]"), "chosen.json")
  tab.texts(css(".toasts [data-kind]")).join(" ").replace(" ×", "")
}

pub fn let_messages_go() { wait(20s) }

// This starts and ends with Markets closed, and returns what the page says to the file.
pub fn load_file(tab: BrowserTab, contents: [u8]) -> ignorable Text {
  tab.click("Markets")
  let_messages_go()
  said = choose_file(tab, contents)
  tab.click(role(:button, "Close"))
  said
}
