// What the tries show during a run. What Markets shows is tested in panel/prize_calendar.tests.
import test_tabs { BrowserTab, css, open_tab, wait }
import ../helpers { Silence, award, best_stars, buy_hint, fill, readings, run_trains, tries_left }
import ./speaker { Speaker }

with test_tabs, Speaker = Silence {}

test "a try is counted while its trains run, but how it went waits for them" {
  tab = open_tab("/?prize=42")
  tab.set_frame_rate(10)
  fill(tab, 42)
  tab.click("Run the trains")
  expect tries_left(tab) == "2 tries left" and award(tab) == ""
  expect tab.texts(css(".tries li")) == ["Under way", "Try 2", "Try 3"]
  wait(20s)
  expect award(tab) == "Gold" and tab.count(css(".square.traded")) == 5
}

// Every stall is right but the last.
fn open_with_losing_words() -> BrowserTab {
  tab = open_tab("/?prize=42")
  fill(tab, 42)
  tab.click("Slide DOODLING left")
  expect readings(tab)[12..] == ["DOOING", "DOONG", "DONG"]
  tab
}

test "a try that another tab uses during a run is under way too, until the trains have gone" {
  (tab, other) = (open_with_losing_words(), open_tab("/?prize=42"))
  before = readings(tab)
  tab.click("Run the trains")
  buy_hint(other)
  expect tab.texts(css(".tries li")) == ["Under way", "Under way", "Try 3"]
  expect tries_left(tab) == "1 try left" and readings(tab) == before

  tab.click("Skip to the end")
  expect tab.count(css(".tries li:first-child .traded")) == 4
  expect tab.texts(css(".tries li"))[1..] == ["Hint", "Try 3"]
  expect readings(tab)[12..] == ["DOLING", "DOING", "DING"]
  expect tab.count(css(".result")) == 0 and best_stars(tab) == 2
}

test "a free run leaves the earlier try showing, and none is under way" {
  tab = open_with_losing_words()
  run_trains(tab)
  tab.click("Run the trains")
  expect tab.is_visible("Skip to the end") and tab.count(css(".tries li:first-child .square")) == 5
  expect tab.texts(css(".tries li"))[1..] == ["Try 2", "Try 3"]
  expect not tab.is_visible("Under way") and tab.texts(css(".standing p > *")) == ["2 tries left"]
}

// All that a tab says of how things stand, in Markets and around the market.
fn standings(tab: BrowserTab) -> List<Text> {
  tab.click("Markets")
  lines = tab.screen().lines().map(line => Text(line))
  tab.click("Close")
  markets = lines.find_where(line => line.contains("[Close]")) else panic("Markets didn't open")
  [lines[markets..].join("\n").replace(", disabled", "")] + tab.texts(css(".notice, #dock"))
}

test "while its trains run, nothing in a tab depends on whether they'll win" {
  set_time_limit(120s)

  // These tests start on 1 March 2027.
  (number, hints) = (each(20270301, 20270302), each(0..=2))
  var tabs = List<BrowserTab>()
  for browser in ["winner", "loser"] {
    tab = open_tab("/?prize={number}", browser: browser)
    tab.set_frame_rate(4)
    for _ in 0..hints { buy_hint(tab) }
    fill(tab, number)
    tabs.push(tab)
  }

  // The last stall is a column out, so the two runs look alike until a train gets there.
  last = css(".word.stall-4")
  is_at_left = tabs[1].attribute(last, "aria-valuenow") == tabs[1].attribute(last, "aria-valuemin")
  tabs[1].press_in(last, if is_at_left { "right" } else { "left" })
  markets_before = standings(tabs[0])[0]
  for tab in tabs { tab.click("Run the trains") }
  for _ in 0..2 {
    expect standings(tabs[0]) == standings(tabs[1]) and standings(tabs[0])[0] == markets_before
    wait(1s)
  }

  for tab in tabs { tab.click("Skip to the end") }
  expect award(tabs[0]) != award(tabs[1]) and standings(tabs[0])[0] != standings(tabs[1])[0]
}
