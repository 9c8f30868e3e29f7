import clock { FakeClock }
import test_tabs { BrowserTab, css, open_blank_tab, open_tab, wait }
import ../helpers { Silence, buy_hint, fill, lay, run_trains, save_file, tries_left }
import ../rules/backup { Backup }
import ../state/speaker { Speaker }

// These tests start at 09:00 UTC on 30 December 2026.
with Clock = FakeClock { ms: 1_798_621_200_000 }, test_tabs, Speaker = Silence {}

fn win_rosette(tab: BrowserTab, number: Int) {
  tab.visit("/?prize={number}")
  fill(tab, number)
  run_trains(tab)
}

fn later_date(label: Str) -> Text { css("[aria-disabled=true][aria-label='{label}']") }

// This leaves Markets open.
fn streak(tab: BrowserTab) -> Text {
  tab.click("Markets")
  tab.texts(css(".streak strong")).join("")
}

// Wins on 30 and 31 December and on 1 January, and then waits for 2 January.
fn after_three_wins() -> BrowserTab {
  tab = open_tab("/")
  for number in [20261230, 20261231, 20270101] {
    win_rosette(tab, number)
    wait(24h)
  }

  tab
}

test "the calendar shows each result, and opens a date up to today but no later" {
  set_time_limit(120s)
  tab = after_three_wins()
  expect streak(tab) == "Streak: 3" and tab.is_visible("January 2027")
  expect tab.count(css(".date")) == 31 and tab.texts(css("a.date")) == ["1 G", "2"]
  expect tab.attribute(later_date("3 January 2027: Not begun"), "href") is none
  tab.click("Previous month")
  expect tab.count(css("a.date")) == 31 and tab.count(css(".date .gold")) == 2
  tab.click("30 December 2026: Gold")
  expect tab.address() == "/?prize=20261230" and tab.count(css("dialog")) == 0
}

test "a rosette today adds to the streak" {
  set_time_limit(120s)
  tab = after_three_wins()
  tab.click("Markets")
  tab.click("Today's prize fair: 2 January 2027, Not begun, 0 of 3 stars")
  buy_hint(tab)
  expect streak(tab) == "Streak: 3" and tab.is_visible("2 January 2027: Begun")
  win_rosette(tab, 20270102)
  expect streak(tab) == "Streak: 4" and tab.is_visible("2 January 2027: Silver")
}

test "no rosette today ends the streak" {
  set_time_limit(120s)
  tab = after_three_wins()
  tab.visit("/?prize=20270102")
  for _ in 0..3 { buy_hint(tab) }
  expect streak(tab) == "Streak: 0" and tab.is_visible("2 January 2027: No rosette")
}

test "a rosette that's won a day late is shown, but the streak has ended" {
  set_time_limit(120s)
  tab = after_three_wins()
  wait(24h)
  win_rosette(tab, 20270102)
  expect streak(tab) == "Streak: 0" and tab.is_visible("2 January 2027: Gold")
}

test "a rosette's date is by the player's own clock" {
  (zone, length) = each(("Pacific/Honolulu", 1), ("Asia/Tokyo", 0))
  tab = open_blank_tab()
  tab.set_time_zone(zone)
  win_rosette(tab, 20261229)
  expect streak(tab) == "Streak: {length}"
}

test "a later date opens by its address, and the calendar then shows how it went" {
  tab = open_tab("/")
  win_rosette(tab, 20270105)
  expect streak(tab) == "Streak: 0"
  tab.click("Next month")
  expect tab.is_visible(later_date("5 January 2027: Gold")) and tab.count(css("a.date")) == 0
}

test "a prize fair is begun by a word, but not by a look or by the day's other fair" {
  tab = open_tab("/?fair=20261230")
  tab.click("Hint")
  tab.click("Markets")
  tab.click("30 December 2026: Not begun")
  tab.click("Markets")
  tab.click("30 December 2026: Not begun")
  lay(tab, tab.texts(css(".tag"))[0], 1)
  tab.click("Markets")
  expect tab.is_visible("30 December 2026: Begun") and tab.count(css(".date .begun")) == 1
}

test "each date is under its day of the week" {
  tab = open_tab("/")
  tab.click("Markets")
  tab.click("Next month")
  for (day, weekday) in [(1, "Fri"), (3, "Sun"), (4, "Mon"), (31, "Sun")] {
    heading = tab.bounding_box(css(".dates small", text: weekday))
    expect tab.bounding_box(later_date("{day} January 2027: Not begun")).x == heading.x
  }
}

test "Markets offers a surprise prize fair" {
  tab = open_tab("/")
  tab.click("Markets")
  tab.click("Surprise prize fair")
  expect tab.address().starts_with("/?prize=") and tab.count(css(".tag")) == 9
  expect tries_left(tab) == "3 tries left" and tab.count(css("dialog")) == 0
}

// What an open Markets says of 2 January: its card, its date in the calendar, and the streak.
fn said_of_today(tab: BrowserTab) -> List<Text> {
  [
    tab.texts(css(".prize-fairs .detail")).join(""),
    tab.name_of(css(".date.today")),
    "{tab.count(css(".prize-fairs .ticket .rosette, .date.today .rosette"))} rosettes",
    tab.texts(css(".streak strong")).join(""),
  ]
}

const as_begun: List<Text> = ["Begun", "2 January 2027: Begun", "0 rosettes", "Streak: 3"]
const as_gold: List<Text> = ["G Gold", "2 January 2027: Gold", "2 rosettes", "Streak: 4"]

fn start_today(tab: BrowserTab, hints: Int, wrong: List<Int>) {
  tab.visit("/?prize=20270102")
  tab.set_frame_rate(10)
  for _ in 0..hints { buy_hint(tab) }
  fill(tab, 20270102, wrong: wrong)
  tab.click("Run the trains")
}

test "Markets shows a winning run as begun until its trains have gone, and then shows Gold" {
  set_time_limit(120s)
  tab = after_three_wins()
  start_today(tab, 0, [])
  tab.click("Markets")
  expect said_of_today(tab) == as_begun
  wait(30s)
  expect said_of_today(tab) == as_gold

  for button in ["Close", "Run the trains", "Markets"] { tab.click(button) }
  expect tab.is_disabled("Load progress") and said_of_today(tab) == as_gold
}

test "Markets shows a losing third try as begun until its trains have gone" {
  set_time_limit(120s)
  tab = after_three_wins()
  start_today(tab, 2, [1])
  tab.click("Markets")
  expect said_of_today(tab) == as_begun
  wait(30s)
  expect said_of_today(tab)
    == ["No rosette", "2 January 2027: No rosette", "2 rosettes", "Streak: 0"]
}

test "a file, another tab and a reload all have the result of a run that's under way" {
  set_time_limit(120s)
  (tab, other) = (after_three_wins(), open_tab("/"))
  start_today(tab, 0, [])
  expect Backup.read(save_file(tab)).prizes.card(20270102).award() == :gold
  other.click("Markets")
  expect said_of_today(other) == as_gold and tab.is_visible("Under way")
  tab.reload()
  tab.click("Markets")
  expect said_of_today(tab) == as_gold
}

test "during a run, another tab's rosette shows at once, but a prize fair's run holds the streak" {
  (address, streak_meanwhile) = each(("/?prize=42", "Streak: 0"), ("/?day=1", "Streak: 1"))
  (running, winner) = (open_tab(address), open_tab("/?prize=20261230"))
  running.set_frame_rate(10)
  if address == "/?prize=42" { fill(running, 42) }
  fill(winner, 20261230)
  for button in ["Run the trains", "Markets"] { running.click(button) }
  run_trains(winner)
  expect running.is_disabled("Load progress") and running.is_visible("30 December 2026: Gold")
  expect running.is_visible(streak_meanwhile)
  wait(30s)
  expect running.is_enabled("Load progress") and running.is_visible("Streak: 1")
}
