import clock { FakeClock }
import test_tabs { BrowserTab, css, open_blank_tab, open_tab, wait }
import ../helpers { Silence, buy_hint, fill, lay, run_trains, tries_left }
import ../state/speaker { Speaker }

// These tests start at 09:00 UTC on 30 December 2026.
with Clock = FakeClock { ms: 1_798_621_200_000 }, test_tabs, Speaker = Silence {}

fn win(tab: BrowserTab, number: Int) {
  tab.visit("/?prize={number}")
  fill(tab, number)
  run_trains(tab)
}

fn later_date(label: Str) -> Text { css("[aria-disabled=true][aria-label='{label}']") }

// This leaves Markets open.
fn streak(tab: BrowserTab) -> Text {
  tab.click("Markets")
  tab.texts(css(".streak strong")).join("")
}

// Wins on 30 and 31 December and on 1 January, and then waits for 2 January.
fn after_three_wins() -> BrowserTab {
  tab = open_tab("/")
  for number in [20261230, 20261231, 20270101] {
    win(tab, number)
    wait(24h)
  }

  tab
}

test "the calendar shows each result, and opens a date up to today but no later" {
  tab = after_three_wins()
  expect streak(tab) == "Streak: 3" and tab.is_visible("January 2027")
  expect tab.count(css(".date")) == 31 and tab.texts(css("a.date")) == ["1 G", "2"]
  expect tab.attribute(later_date("3 January 2027: Not begun"), "href") is none
  tab.click("Previous month")
  expect tab.count(css("a.date")) == 31 and tab.count(css(".date .gold")) == 2
  tab.click("30 December 2026: Gold")
  expect tab.address() == "/?prize=20261230" and tab.count(css("dialog")) == 0
}

test "a rosette today adds to the streak" {
  tab = after_three_wins()
  tab.click("Markets")
  tab.click("Today's prize fair: 2 January 2027, Not begun, 0 of 3 stars")
  buy_hint(tab)
  expect streak(tab) == "Streak: 3" and tab.is_visible("2 January 2027: Begun")
  win(tab, 20270102)
  expect streak(tab) == "Streak: 4" and tab.is_visible("2 January 2027: Silver")
}

test "no rosette today ends the streak" {
  tab = after_three_wins()
  tab.visit("/?prize=20270102")
  for _ in 0..3 { buy_hint(tab) }
  expect streak(tab) == "Streak: 0" and tab.is_visible("2 January 2027: No rosette")
}

test "a rosette that's won a day late is shown, but the streak has ended" {
  tab = after_three_wins()
  wait(24h)
  win(tab, 20270102)
  expect streak(tab) == "Streak: 0" and tab.is_visible("2 January 2027: Gold")
}

test "a rosette's date is by the player's own clock" {
  (zone, length) = each(("Pacific/Honolulu", 1), ("Asia/Tokyo", 0))
  tab = open_blank_tab()
  tab.set_time_zone(zone)
  win(tab, 20261229)
  expect streak(tab) == "Streak: {length}"
}

test "a later date opens by its address, and the calendar then shows how it went" {
  tab = open_tab("/")
  win(tab, 20270105)
  expect streak(tab) == "Streak: 0"
  tab.click("Next month")
  expect tab.is_visible(later_date("5 January 2027: Gold")) and tab.count(css("a.date")) == 0
}

test "a prize fair is begun by a word, but not by a look or by the day's other fair" {
  tab = open_tab("/?fair=20261230")
  tab.click("Hint")
  tab.click("Markets")
  tab.click("30 December 2026: Not begun")
  tab.click("Markets")
  tab.click("30 December 2026: Not begun")
  lay(tab, tab.texts(css(".tag"))[0], 1)
  tab.click("Markets")
  expect tab.is_visible("30 December 2026: Begun") and tab.count(css(".date .begun")) == 1
}

test "each date is under its day of the week" {
  tab = open_tab("/")
  tab.click("Markets")
  tab.click("Next month")
  for (day, weekday) in [(1, "Fri"), (3, "Sun"), (4, "Mon"), (31, "Sun")] {
    heading = tab.bounding_box(css(".dates small", text: weekday))
    expect tab.bounding_box(later_date("{day} January 2027: Not begun")).x == heading.x
  }
}

test "Markets offers a surprise prize fair" {
  tab = open_tab("/")
  tab.click("Markets")
  tab.click("Surprise prize fair")
  expect tab.address().starts_with("/?prize=") and tab.count(css(".tag")) == 9
  expect tries_left(tab) == "3 tries left" and tab.count(css("dialog")) == 0
}
