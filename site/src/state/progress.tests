// Keeping each market's words and best stars. Several tabs are tested in tabs.tests, failed saves
// in full_storage.tests, and files in transfer.tests.
import test_tabs { css, open_tab }
import ../helpers { Silence, best_stars, fill, hinged, lay, readings, run_trains, tries_left, win }
import ./speaker { Speaker }

with test_tabs, Speaker = Silence {}

test "each market keeps its words through a reload" {
  tab = open_tab("/?day=3")
  lay(tab, "MARKET", 1)
  tab.click("Slide MARKET right")
  tab.visit("/?day=1")
  tab.click("Take back PLANET")
  tab.reload()
  expect tab.count(css(".word")) == 0
  tab.visit("/?day=3")
  expect tab.is_visible("MARKET on stall 1") and hinged(tab, "MARKET") == "ARK"
}

test "the first day's example is still there after the trains have run and the page is reloaded" {
  tab = open_tab("/?day=1")
  run_trains(tab)
  tab.reload()
  expect readings(tab) == ["PLANT", "PLAT"]
}

test "the list of markets shows the best stars, and not the latest" {
  tab = open_tab("/?day=1")
  win(tab)
  tab.click("Take back BEARD")
  run_trains(tab)
  expect tab.is_visible("6 of 9 coins")
  tab.click("Markets")
  expect tab.is_visible("Day 1: Opening day, 3 of 3 stars")
  tab.click("Day 12: The grand market, 0 of 3 stars")
  expect tab.count(css("dialog")) == 0
  expect tab.texts(css("thead time")) == ["07:15", "10:40", "14:20", "18:05"]
}

test "a prize fair keeps its words apart from those of the fair with its number" {
  tab = open_tab("/?prize=42")
  lay(tab, "FORGIVE", 2)
  tab.visit("/?fair=42")
  tab.click("Hint")
  tab.back()
  expect tab.is_visible("FORGIVE on stall 2") and tab.count(css(".word")) == 1
}

test "stars that were saved for a fair belong to its number, and to no other market" {
  tab = open_tab("/?fair=7")
  tab.store(:local, "railway-market", `{"markets":{"fair 7":{"best":2},"day 8":{"best":1}}}`)
  for (address, stars) in [("fair=7", 2), ("day=7", 0), ("fair=8", 0), ("day=8", 1)] {
    tab.visit("/?{address}")
    expect best_stars(tab) == stars
  }
}

test "saved words that break the rules are left on the cart" {
  tab = open_tab("/?day=2")
  words = `{"word":"plané","row":2,"start":1},{"word":"planet","row":0,"start":1},{"word":"flour","row":9,"start":1}`
  off_the_rails = `{"word":"petal","row":1,"start":-99}`
  tab.store(
    :local,
    "railway-market",
    `{"markets":{"day 2":{"words":[` + "{words},{off_the_rails}]}}}",
  )
  tab.reload()
  expect tab.count(css(".word")) == 1 and hinged(tab, "PETAL") == "TA"
}

test "what was saved before there were prize fairs is kept, and a fair's hints and runs are free" {
  tab = open_tab("/?day=1")
  day = `"day 2":{"best":3,"words":[{"word":"flour","row":0,"start":3}]}`
  fair = `"fair 20270109":{"best":3,"words":[{"word":"splat","row":0,"start":5}]}`
  tab.store(:local, "railway-market", `{"markets":{` + "{day},{fair}}}")
  tab.visit("/?prize=20270109")
  expect tab.count(css(".word")) == 0 and best_stars(tab) == 0
  expect tries_left(tab) == "3 tries left"
  fill(tab, 20270109)
  run_trains(tab)

  tab.visit("/?day=2")
  expect tab.is_visible("FLOUR on stall 1") and best_stars(tab) == 3
  tab.visit("/?fair=20270109")
  expect tab.is_visible("SPLAT on stall 1") and best_stars(tab) == 3
  for _ in 0..4 {
    tab.click("Hint")
    run_trains(tab)
  }

  expect tab.count(css(".word")) == 3 and tab.count(css(".tries")) == 0
}

test "progress that can't be read is put aside by a move, and not written over" {
  tab = open_tab("/?day=2")
  tab.store(:local, "railway-market", "scribble")
  lay(tab, "FLOUR", 1)
  expect tab.stored(:local, "railway-market.unread") == "scribble"
}
