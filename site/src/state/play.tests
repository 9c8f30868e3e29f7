import test_tabs { css, open_tab }
import ../helpers { Silence, hinged, lay, readings, run_trains }
import ./speaker { Speaker }

with test_tabs, Speaker = Silence {}

test "a hint names a word, the next one slides it, and a move clears what they said" {
  tab = open_tab("/?day=3")
  tab.click("Hint")
  expect tab.texts(css(".hint")) == ["MARKET suits stall 1. See if you can find its fold."]
  expect tab.is_visible("MARKET on stall 1") and readings(tab) != ["MART", "MAT"]
  tab.click("Hint")
  expect tab.texts(css(".hint")) == ["That's where MARKET folds."]
  expect readings(tab) == ["MART", "MAT"]
  lay(tab, "SUBWAY", 2)
  expect tab.count(css(".hint")) == 0
}

test "hints can win the hardest day, and then have nothing to add" {
  tab = open_tab("/?day=12")
  for _ in 0..11 { tab.click("Hint") }
  expect tab.texts(css(".hint")) == ["Every stall is ready for the trains."]
  expect readings(tab)[..4] == ["STARING", "STRING", "STING", "SING"]
  run_trains(tab)
  expect tab.is_visible("50 of 50 coins") and tab.is_visible("On to a new fair")
}

test "clearing the stalls can be undone" {
  tab = open_tab("/")
  lay(tab, "SPOON", 2)
  tab.click("Slide SPOON right")
  tab.click("Clear")
  expect tab.count(css(".word")) == 0
  expect tab.is_disabled("Run the trains") and tab.is_disabled("Clear")
  tab.click("Undo")
  tab.reload()
  expect hinged(tab, "PLANET") == "NE" and hinged(tab, "SPOON") == "PO"
}

test "Undo isn't offered after another move, or in another market" {
  tab = open_tab("/")
  tab.click("Clear")
  expect tab.is_visible("Undo")
  lay(tab, "SPOON", 2)
  expect not tab.is_visible("Undo")
  tab.click("Clear")
  tab.click("Markets")
  tab.click("Day 2: Round the bend, 0 of 3 stars")
  expect not tab.is_visible("Undo")
}
