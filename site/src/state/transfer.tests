import clock { FakeClock }
import json
import test_tabs { BrowserTab, css, open_blank_tab, open_tab, wait }
import time
import ../helpers {
  Silence, award, best_stars, buy_hint, choose_file, fill, lay, let_messages_go, load_file,
  readings, run_trains, save_file, screens, tries_left, tries_used, win,
}
import ../rules/outings { number_of }
import ./speaker { Speaker }

// These tests start at 09:00 UTC on 9 January 2027.
with Clock = FakeClock { ms: 1_799_485_200_000 }, test_tabs, Speaker = Silence {}

fn all_stored(tab: BrowserTab) -> List<(Text, Text?)> {
  tab.stored_keys(:local).map(key => (key, tab.stored(:local, key)))
}

// Day 2 has three stars, day 3 has one word, and today's prize fair is Silver.
fn after_three_markets() -> BrowserTab {
  tab = open_tab("/?day=2", browser: "old")
  win(tab)
  tab.visit("/?day=3")
  lay(tab, "MARKET", 1)
  tab.visit("/?prize=20270109")
  fill(tab, 20270109, wrong: [2, 5])
  run_trains(tab)
  fill(tab, 20270109)
  run_trains(tab)
  tab
}

test "saving gives one file with every market that's been played, and changes nothing" {
  tab = after_three_markets()
  tab.click("Sound")
  (stored, shown) = (all_stored(tab), tab.screen())
  text = save_file(tab)
  expect tab.downloads().map(file => file.name) == ["railway-market-2027-01-09.json"]
  expect Backup.read(text).progress.markets.keys() == ["day 2", "day 3", "prize 20270109"]
  expect all_stored(tab) == stored and tab.screen() == shown

  tab.click("Sound")
  expect save_file(tab) == text
}

test "the file is named for the player's own date" {
  tab = open_blank_tab()
  tab.set_time_zone("Pacific/Honolulu")
  tab.visit("/")
  _ = save_file(tab)
  expect tab.downloads().map(file => file.name) == ["railway-market-2027-01-08.json"]
}

test "the file has the words that a full browser couldn't keep" {
  tab = open_tab("/?day=3")
  tab.set_storage_full(true)
  lay(tab, "MARKET", 1)
  expect save_file(tab).contains(`"word":"market"`) and tab.is_visible("MARKET on stall 1")
}

test "the file has what another tab saved, even if this one hasn't heard of it" {
  (tab, other) = (open_tab("/"), open_tab("/?prize=43", browser: "other"))
  buy_hint(other)
  for (key, text) in all_stored(other) { tab.store(:local, key, text, is_heard: false) }
  expect save_file(tab) == save_file(other)
}

test "a fresh browser gets the same words, stars, result and streak" {
  set_time_limit(120s)
  (fresh, old_one) = (open_tab("/"), after_three_markets())
  expect load_file(fresh, save_file(old_one)) == "Loaded 3 markets."
  addresses = ["/?day=1", "/?day=2", "/?day=3", "/?fair=20270109", "/?prize=20270109"]
  expect screens(fresh, addresses) == screens(old_one, addresses)

  fresh.click("Copy result")
  expect fresh.copied()
    == [
      "The Railway Market, prize fair of 9 January 2027: Silver",
      "🟩🟥🟩🟩🟥",
      "🟩🟩🟩🟩🟩",
      "https://page.test/?prize=20270109",
    ].join("\n")
  fresh.click("Markets")
  expect fresh.is_visible("Streak: 1") and fresh.is_visible("Day 2: Round the bend, 3 of 3 stars")
}

test "a prize fair carries on with the tries that it had left" {
  (old_one, fresh) = (open_tab("/?prize=43"), open_tab("/?prize=43", browser: "fresh"))
  buy_hint(old_one)
  fill(old_one, 43, wrong: [3])
  run_trains(old_one)
  expect load_file(fresh, save_file(old_one)) == "Loaded 1 market."
  expect tries_left(fresh) == "1 try left" and readings(fresh) == readings(old_one)
  run_trains(fresh)
  expect tries_left(fresh) == "1 try left"
  fill(fresh, 43)
  run_trains(fresh)
  expect award(fresh) == "Bronze"
}

// Wins the prize fairs of 6 and 7 January on the 7th, and that of the 8th on its own date.
test "the calendar and the streak show loaded rosettes at once, by when they were won"
    with Clock = FakeClock { ms: 1_799_312_400_000 } {
  set_time_limit(120s)
  old_one = open_tab("/")
  for (number, pause) in [(20270106, 0h), (20270107, 24h), (20270108, 24h)] {
    old_one.visit("/?prize={number}")
    fill(old_one, number)
    run_trains(old_one)
    wait(pause)
  }

  fresh = open_tab("/", browser: "fresh")
  fresh.click("Markets")
  expect choose_file(fresh, save_file(old_one)) == "Loaded 3 markets."
  expect fresh.texts(css("a.date"))[4..] == ["5", "6 G", "7 G", "8 G", "9"]
  expect fresh.is_visible("Streak: 2")
}

test "a market takes the file's words in every tab and keeps its better stars, and others stay" {
  old_one = open_tab("/?day=2", browser: "old")
  for _ in 0..4 { old_one.click("Hint") }
  run_trains(old_one)
  expect best_stars(old_one) == 1
  file = save_file(old_one)

  (first, second) = (open_tab("/?fair=5"), open_tab("/?day=2"))
  first.click("Hint")
  fair = screens(first, ["/?fair=5"])
  first.visit("/?day=2")
  win(first)
  expect second.count(css(".word")) == 4

  first.click("Markets")
  for _ in 0..2 {
    let_messages_go()
    expect choose_file(first, file) == "Loaded 1 market."
    for tab in [first, second] {
      expect tab.count(css(".word")) == 2 and readings(tab) == readings(old_one)
      expect best_stars(tab) == 3
    }

    expect second.is_visible("FLOUR on stall 1") and second.is_visible("PETAL on stall 2")
  }

  expect screens(second, ["/?fair=5"]) == fair
}

test "a file that isn't saved progress, or is cut short, is refused and changes nothing" {
  file = save_file(after_three_markets())
  tab = open_tab("/?prize=20270109", browser: "other")
  buy_hint(tab)
  stored = all_stored(tab)
  foreign = "That file isn't saved progress from The Railway Market."
  expect load_file(tab, "") == "That file is empty."
  expect load_file(tab, [0x89, 'P', 'N', 'G', 13, 10, 26, 10, 0, 0]) == foreign
  expect load_file(tab, "\{}") == foreign
  expect load_file(tab, file[..file.size / 2]) == "That file is cut short or damaged."
  expect all_stored(tab) == stored and tries_left(tab) == "2 tries left"
}

const not_kept = "Progress can't be saved on this device just now, so nothing was loaded."

test "a full browser refuses a load, and shows none of it then or later" {
  file = save_file(after_three_markets())
  fresh = open_tab("/?prize=20270109", browser: "fresh")
  fresh.set_storage_full(true)
  expect load_file(fresh, file) == not_kept and all_stored(fresh) == []
  expect fresh.count(css(".word")) == 0 and tries_left(fresh) == "3 tries left"

  fresh.set_storage_full(false)
  buy_hint(fresh)
  expect Backup.read(save_file(fresh)).progress.markets.keys() == ["prize 20270109"]
}

test "a file from a browser that has played nothing loads no markets" {
  (file, tab) = (save_file(open_tab("/", browser: "idle")), open_tab("/"))
  expect load_file(tab, file) == "Loaded 0 markets."
  expect all_stored(tab) == [] and readings(tab) == ["PLANT", "PLAT"]
}

test "opening the chooser without choosing a file does nothing" {
  tab = open_tab("/")
  tab.click("Markets")
  shown = tab.screen()
  tab.click("Load progress")
  expect tab.screen() == shown and all_stored(tab) == []
}

test "Load progress is disabled only in the tab whose trains are running, until they've gone" {
  (tab, other) = (open_tab("/"), open_tab("/"))
  tab.set_frame_rate(10)
  tab.click("Run the trains")
  for each_tab in [tab, other] { each_tab.click("Markets") }
  expect tab.is_disabled("Load progress") and tab.is_enabled("Save progress")
  expect other.is_enabled("Load progress")
  wait(20s)
  expect tab.is_enabled("Load progress")
}

test "loading an earlier file gives back no try, and changes no result" {
  tab = open_tab("/?prize=43")
  buy_hint(tab)
  earlier = save_file(tab)
  buy_hint(tab)
  expect load_file(tab, earlier) == "Loaded 1 market." and tries_left(tab) == "1 try left"

  buy_hint(tab)
  winner = open_tab("/?prize=43", browser: "winner")
  fill(winner, 43)
  run_trains(winner)
  for file in [earlier, save_file(winner)] {
    expect load_file(tab, file) == "Loaded 1 market."
    expect award(tab) == "No rosette" and tab.texts(css(".tries li")) == ["Hint", "Hint", "Hint"]
  }

  expect readings(tab) == readings(winner)
  expect best_stars(tab) == 3
}

test "a load keeps what another tab saved, even if this one hasn't heard of it" {
  set_time_limit(120s)
  file = save_file(after_three_markets())
  (tab, other) = (open_tab("/"), open_tab("/?prize=43", browser: "other"))
  buy_hint(other)
  for (key, text) in all_stored(other) { tab.store(:local, key, text, is_heard: false) }
  expect load_file(tab, file) == "Loaded 3 markets."
  expect screens(tab, ["/?prize=43"]) == screens(other, ["/?prize=43"])
}

test "a tab whose trains are running keeps its try, and takes up a load when they've gone" {
  old_one = open_tab("/?prize=42", browser: "old")
  buy_hint(old_one)
  (running, loading) = (open_tab("/?prize=42"), open_tab("/"))
  file = save_file(old_one)
  loading.click("Markets")
  fill(running, 42, wrong: [1])
  running.click("Run the trains")
  running.hide()
  expect choose_file(loading, file) == "Loaded 1 market." and running.count(css(".word")) == 5
  running.show()
  running.click("Skip to the end")
  expect readings(running) == readings(old_one) and tries_used(running) == 2
}

test "Undo isn't offered once a load has brought other words" {
  file = save_file(after_three_markets())
  tab = open_tab("/?day=3")
  lay(tab, "CARROT", 3)
  tab.click("Clear")
  tab.click("Markets")
  expect tab.is_visible("Undo")
  choose_file(tab, file)
  expect not tab.is_visible("Undo")
}

test "moves that a full browser couldn't keep outlast a load, whether or not it's refused" {
  file = save_file(after_three_markets())
  tab = open_tab("/?day=1")
  tab.set_storage_full(true)
  lay(tab, "SPOON", 2)
  expect load_file(tab, file).contains(not_kept) and all_stored(tab) == []
  expect tab.is_visible("SPOON on stall 2")

  tab.set_storage_full(false)
  tab.click("Markets")
  let_messages_go()
  expect choose_file(tab, file).contains("Loaded 3 markets.")
  expect tab.is_visible("Day 2: Round the bend, 3 of 3 stars")
  tab.reload()
  expect tab.is_visible("SPOON on stall 2")
}

test "what can't be read is put aside by a load, and not written over" {
  (file, tab) = (save_file(after_three_markets()), open_tab("/?prize=20270109"))
  keys = ["railway-market", "railway-market-prizes"]
  for key in keys { tab.store(:local, key, "scribble") }
  expect load_file(tab, file) == "Loaded 3 markets." and award(tab) == "Silver"
  for key in keys { expect tab.stored(:local, "{key}.unread") == "scribble" }
}

test "a file's words are laid by the usual rules, so they can't break a stall" {
  words = `[{"word":"zebra","row":0,"start":3},{"word":"flour","row":-1,"start":3},`
    + `{"word":"petal","row":1,"start":-9223372036854775808},{"word":"é","row":9,"start":0}]`
  progress = `{"markets":{"day 2":{"words":` + words + "}}}"
  tab = open_tab("/?day=2")
  file = `{"game":"The Railway Market","prizes":{},"progress":` + progress + "}"
  expect load_file(tab, file) == "Loaded 1 market."
  expect tab.count(css(".word")) == 1 and tab.is_visible("PETAL on stall 2")
}

// Chromium gives a site this many characters, counting its keys.
const quota = 5 * 1024 * 1024

test "a load that has room for its tries but not its words leaves neither" {
  set_time_limit(120s)
  old_one = after_three_markets()
  file = save_file(old_one)
  tries = old_one.stored(:local, "railway-market-prizes") else panic("no tries were saved")
  tab = open_tab("/?prize=20270109")
  if each(false, true) { buy_hint(tab) }
  used = all_stored(tab).sum(((key, text)) => key.size + (text?.size else 0))
  tab.store(:local, "filler", "x".repeat(quota - used - tries.size - 150))
  (stored, shown) = (all_stored(tab), tries_left(tab))
  expect load_file(tab, file) == not_kept
  expect all_stored(tab) == stored and tries_left(tab) == shown
}

// Every market is given what's saved of one prize fair, since playing them all would take an hour.
fn after_a_year() -> BrowserTab {
  tab = open_tab("/?prize=42", browser: "old")
  for wrong in [[1], [2], []] {
    fill(tab, 42, wrong: wrong)
    run_trains(tab)
  }

  played = Backup.read(save_file(tab))
  market = json.encode(played.progress.markets.values()[0])
  card = json.encode(played.prizes.card(42))
  var names = List.filled_by(12, i => "day {i + 1}"), cards = List<Text>()
  for day in 0..365 {
    date = time.Date.of(2027, 1, 1)?.plus_days(day) else panic("not a date")
    for kind in ["fair", "prize"] { names.push("{kind} {number_of(date)}") }
    cards.push("[{number_of(date)},{card.replace("2027-01-09", "{date}")}]")
  }

  markets = names.map(name => "\"{name}\":{market}").join(",")
  tab.store(:local, "railway-market", `{"markets":{` + markets + "}}")
  tab.store(:local, "railway-market-prizes", `{"cards":[` + cards.join(",") + "]}")
  tab
}

test "a whole year's markets go to a fresh browser" {
  set_time_limit(120s)
  (old_one, fresh) = (after_a_year(), open_tab("/"))
  expect load_file(fresh, save_file(old_one)) == "Loaded 742 markets."
  expect all_stored(fresh) == all_stored(old_one)
  fresh.click("Markets")
  expect fresh.is_visible("Streak: 9")
}

test "with no room to put unreadable tries aside, a load is refused but a hint is still given" {
  old_one = open_tab("/?prize=42", browser: "old")
  buy_hint(old_one)
  tab = open_tab("/?prize=42")
  tab.store(:local, "railway-market-prizes", "x".repeat(3_000_000))
  stored = all_stored(tab)
  expect load_file(tab, save_file(old_one)) == not_kept and all_stored(tab) == stored
  buy_hint(tab)
  expect tab.count(css(".hint")) == 1 and tries_left(tab) == "2 tries left"
}
