import test_tabs { BrowserTab, css, open_tab }
import ../helpers { Silence, buy_hint, fill, run_trains, win }
import ../state/copier { Copier }
import ../state/speaker { Speaker }

with test_tabs, Speaker = Silence {}

fn copied_lines(tab: BrowserTab) -> List<Text> {
  tab.click("Copy result")
  (tab.copied() else panic("nothing was copied")).split('\n').list().map(line => Text(line))
}

test "a date's result has a square for each stall from the top, and leaves out a free run" {
  tab = open_tab("/?prize=20270109")
  fill(tab, 20270109, wrong: [2, 5])
  for _ in 0..2 { run_trains(tab) }
  expect not tab.is_visible("Copy result")
  fill(tab, 20270109)
  run_trains(tab)
  expect copied_lines(tab) == [
    "The Railway Market, prize fair of 9 January 2027: Silver",
    "🟩🟥🟩🟩🟥",
    "🟩🟩🟩🟩🟩",
    "https://page.test/?prize=20270109",
  ]
  expect tab.is_visible("Your result is copied.")
}

test "a hint has its own line, and the address is the prize fair's plain one" {
  tab = open_tab("/?from=a-friend&prize=043#top")
  fill(tab, 43)
  buy_hint(tab)
  run_trains(tab)
  expect copied_lines(tab) == [
    "The Railway Market, prize fair no. 43: Silver",
    "Hint",
    "🟩🟩🟩🟩🟩",
    "https://page.test/?prize=43",
  ]
}

test "what's copied stays the same, whatever is played after the result" {
  tab = open_tab("/?prize=44")
  for _ in 0..3 { buy_hint(tab) }
  win(tab)
  for button in ["Clear", "Undo"] { tab.click(button) }
  tab.reload()
  expect copied_lines(tab) == [
    "The Railway Market, prize fair no. 44: No rosette",
    "Hint",
    "Hint",
    "Hint",
    "https://page.test/?prize=44",
  ]
}

data Refusing {}

Refusing is Copier {
  fn write(self, _text: Str) -> Copier.write { :refused }
}

test "the lines are shown if the browser won't copy them" with Copier = Refusing {} {
  tab = open_tab("/?prize=42")
  fill(tab, 42)
  run_trains(tab)
  tab.click("Copy result")
  expect tab.texts(css("dialog .report"))
    == ["The Railway Market, prize fair no. 42: Gold 🟩🟩🟩🟩🟩 https://page.test/?prize=42"]
  expect not tab.is_visible("Your result is copied.")
  tab.click("Close")
  expect tab.count(css("dialog")) == 0
}
