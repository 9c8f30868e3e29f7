import test_tabs { css, open_tab }
import ../helpers { Silence, award, buy_hint, fill, run_trains, tries_left, tries_used }
import ./speaker { Speaker }

with test_tabs, Speaker = Silence {}

test "a tab that hasn't heard of another's tries can't give them back" {
  (tab, other) = (open_tab("/?prize=42"), open_tab("/?prize=42", browser: "other"))
  fill(other, 42)
  run_trains(other)
  fill(tab, 42, wrong: [1])
  tab.store(
    :local,
    "railway-market-prizes",
    other.stored(:local, "railway-market-prizes"),
    is_heard: false,
  )
  run_trains(tab)
  expect award(tab) == "Gold" and tries_used(tab) == 1
}

test "a try that can't be saved isn't taken" {
  tab = open_tab("/?prize=42")
  fill(tab, 42)
  tab.set_storage_full(true)
  for _ in 0..2 { tab.click("Run the trains") }
  expect tab.is_visible("A try can't be saved on this device just now, so it wasn't taken.")
  expect not tab.is_visible("Skip to the end")
  buy_hint(tab)
  expect tab.count(css(".hint")) == 0
  expect tries_left(tab) == "3 tries left" and award(tab) == ""
  tab.set_storage_full(false)
  run_trains(tab)
  tab.reload()
  expect award(tab) == "Gold"
}

test "tries that can't be read are put aside, and not written over" {
  tab = open_tab("/?prize=42")
  tab.store(:local, "railway-market-prizes", "scribble")
  fill(tab, 42)
  run_trains(tab)
  expect award(tab) == "Gold" and tab.stored(:local, "railway-market-prizes.unread") == "scribble"
}
