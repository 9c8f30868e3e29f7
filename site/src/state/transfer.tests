import clock { FakeClock }
import test_tabs { BrowserTab, css, open_blank_tab, open_tab }
import ../helpers { Silence, buy_hint, fill, lay, run_trains }
import ./speaker { Speaker }

// These tests start at 09:00 UTC on 9 January 2027.
with Clock = FakeClock { ms: 1_799_485_200_000 }, test_tabs, Speaker = Silence {}

// This starts and ends with Markets closed.
fn save_file(tab: BrowserTab) -> Text {
  for button in ["Markets", "Save progress", "Close"] { tab.click(button) }
  tab.downloads().last()?.text() else panic("nothing was downloaded")
}

fn all_stored(tab: BrowserTab) -> List<(Text, Text?)> {
  tab.stored_keys(:local).map(key => (key, tab.stored(:local, key)))
}

// Day 2 has three stars, day 3 has one word, and today's prize fair is Silver.
fn after_three_markets() -> BrowserTab {
  tab = open_tab("/?day=2")
  for _ in 0..8 { tab.click("Hint") }
  run_trains(tab)
  tab.visit("/?day=3")
  lay(tab, "MARKET", 1)
  tab.visit("/?prize=20270109")
  fill(tab, 20270109, wrong: [2, 5])
  run_trains(tab)
  fill(tab, 20270109)
  run_trains(tab)
  tab
}

test "saving gives one file with every market that's been played, and changes nothing" {
  tab = after_three_markets()
  tab.click("Sound")
  (stored, shown) = (all_stored(tab), tab.screen())
  text = save_file(tab)
  expect tab.downloads().map(file => file.name) == ["railway-market-2027-01-09.json"]
  expect Backup.read(text).progress.markets.keys() == ["day 2", "day 3", "prize 20270109"]
  expect all_stored(tab) == stored and tab.screen() == shown

  tab.click("Sound")
  expect save_file(tab) == text
}

test "the file is named for the player's own date" {
  tab = open_blank_tab()
  tab.set_time_zone("Pacific/Honolulu")
  tab.visit("/")
  _ = save_file(tab)
  expect tab.downloads().map(file => file.name) == ["railway-market-2027-01-08.json"]
}

test "the file has the words that a full browser couldn't keep" {
  tab = open_tab("/?day=3")
  tab.set_storage_full(true)
  lay(tab, "MARKET", 1)
  expect save_file(tab).contains(`"word":"market"`) and tab.is_visible("MARKET on stall 1")
}

test "the file has what another tab saved, even if this one hasn't heard of it" {
  (tab, other) = (open_tab("/"), open_tab("/?prize=43", browser: "other"))
  buy_hint(other)
  for (key, text) in all_stored(other) { tab.store(:local, key, text, is_heard: false) }
  expect save_file(tab) == save_file(other)
}
