import test_tabs { BrowserTab, css, open_tab }
import ../helpers { Silence, hinged, lay, readings, run_trains }
import ./speaker { Speaker }

with test_tabs, Speaker = Silence {}

fn press_hint(tab: BrowserTab) -> Text {
  tab.click("Hint")
  tab.texts(css(".hint")).join("")
}

fn readings_of(tab: BrowserTab, stall: Int) -> List<Text> {
  tab.texts(css("tbody tr:nth-child({stall}) .reading"))
}

test "a hint names a word, the next one slides it, and a move clears what they said" {
  tab = open_tab("/?day=3")
  tab.click("Hint")
  expect tab.texts(css(".hint")) == ["MARKET suits stall 1. See if you can find its fold."]
  expect tab.is_visible("MARKET on stall 1") and readings(tab) != ["MART", "MAT"]
  tab.click("Hint")
  expect tab.texts(css(".hint")) == ["That's where MARKET folds."]
  expect readings(tab) == ["MART", "MAT"]
  lay(tab, "SUBWAY", 2)
  expect tab.count(css(".hint")) == 0
}

test "hints can win the hardest day, and then have nothing to add" {
  tab = open_tab("/?day=12")
  for _ in 0..11 { tab.click("Hint") }
  expect tab.texts(css(".hint")) == ["Every stall is ready for the trains."]
  expect readings(tab)[..4] == ["STARING", "STRING", "STING", "SING"]
  run_trains(tab)
  expect tab.is_visible("50 of 50 coins") and tab.is_visible("On to a new fair")
}

test "hints finish a day around a stall that's right" {
  tab = open_tab("/?day=2")
  lay(tab, "FLOUR", 4)
  tab.click("Slide FLOUR right")
  expect readings_of(tab, 4) == ["FOUR", "FUR"]

  // CASTLE would last on stall 1 too, but then stalls 2 and 3 couldn't both be filled.
  expect press_hint(tab) == "GAMBLE suits stall 1. See if you can find its fold."
  expect press_hint(tab) == "That's where GAMBLE folds."
  expect readings_of(tab, 1) == ["GABLE", "GALE"] and readings_of(tab, 4) == ["FOUR", "FUR"]

  for _ in 0..4 { tab.click("Hint") }
  run_trains(tab)
  expect tab.is_visible("12 of 12 coins") and tab.is_visible("FLOUR on stall 4")
}

test "hints finish a fair around a stall that's right" {
  tab = open_tab("/?fair=20270109")
  lay(tab, "SPLAT", 2)
  expect readings_of(tab, 2) == ["SPAT", "SAT"]
  for _ in 0..8 {
    tab.click("Hint")
    expect readings_of(tab, 2) == ["SPAT", "SAT"]
  }

  expect tab.is_visible("PASTELS on stall 4") and tab.is_visible("MOPEDS on stall 5")
  run_trains(tab)
  expect tab.is_visible("15 of 15 coins")
}

test "a hint slides a stall's own word if that can be part of a finish" {
  tab = open_tab("/?day=3")
  lay(tab, "SUBWAY", 1)
  tab.click("Slide SUBWAY right")
  expect readings_of(tab, 1) == ["SUAY", "SAY"]
  expect press_hint(tab) == "That's where SUBWAY folds."
  expect readings_of(tab, 1) == ["SWAY", "WAY"]
}

test "hints choose folds that spell everyday words" {
  tab = open_tab("/?day=3")
  lay(tab, "MARKET", 2)
  tab.click("Slide MARKET left")
  for _ in 0..7 {
    expect readings_of(tab, 2) == ["MART", "MAR"]
    tab.click("Hint")
  }

  expect tab.texts(css(".hint")) == ["Every stall is ready for the trains."]
  expect not readings(tab).has("CARR") and not readings(tab).has("PEAN")
}

test "a hint that has to take a right stall's word says why" {
  tab = open_tab("/?day=6")
  lay(tab, "FORAGE", 1)
  lay(tab, "BELLOW", 2)
  tab.click("Slide BELLOW right")
  lay(tab, "DEPRIVE", 3)
  tab.click("Slide DEPRIVE right")
  kept: List<Text> = ["BELOW", "BLOW", "BOW", "DERIVE", "DRIVE", "DIVE"]
  expect readings_of(tab, 1) == ["FORGE", "FORE", "FOE"]
  expect readings_of(tab, 2) + readings_of(tab, 3) == kept

  expect press_hint(tab)
    == "FORAGE suits stall 4. It came from stall 1, because the market can't be finished with it there."
  expect tab.is_visible("FORAGE on stall 4") and readings_of(tab, 1).is_empty()

  // The stall that it left is now the topmost that isn't right.
  expect press_hint(tab) == "PALACE suits stall 1. See if you can find its fold."
  expect press_hint(tab) == "That's where PALACE folds."
  expect press_hint(tab) == "That's where FORAGE folds."
  expect readings_of(tab, 2) + readings_of(tab, 3) == kept
}

test "clearing the stalls can be undone" {
  tab = open_tab("/")
  lay(tab, "SPOON", 2)
  tab.click("Slide SPOON right")
  tab.click("Clear")
  expect tab.count(css(".word")) == 0
  expect tab.is_disabled("Run the trains") and tab.is_disabled("Clear")
  tab.click("Undo")
  tab.reload()
  expect hinged(tab, "PLANET") == "NE" and hinged(tab, "SPOON") == "PO"
}

test "Undo isn't offered after another move, or in another market" {
  tab = open_tab("/")
  tab.click("Clear")
  expect tab.is_visible("Undo")
  lay(tab, "SPOON", 2)
  expect not tab.is_visible("Undo")
  tab.click("Clear")
  tab.click("Markets")
  tab.click("Day 2: Round the bend, 0 of 3 stars")
  expect not tab.is_visible("Undo")
}

test "a word that's clicked twice keeps its fold" {
  tab = open_tab("/")
  tab.click("PLANET on stall 1")
  tab.click("Lay PLANET on stall 1")
  expect readings(tab) == ["PLANT", "PLAT"] and tab.count(css(".landing")) == 0
}

test "Enter twice on a word of a full market knocks no other word off" {
  tab = open_tab("/")
  lay(tab, "SPOON", 2)
  lay(tab, "BEARD", 3)
  before = readings(tab)
  tab.press("enter")
  tab.press("enter")
  expect readings(tab) == before and tab.is_focused("BEARD on stall 3")
}

test "Enter twice on a laid word changes nothing, whichever stalls are bare" {
  tab = open_tab("/")
  for _ in 0..each(0, 2, 4) { tab.click("Hint") }
  before = tab.screen()
  for word in ["planet", "spoon", "beard"] {
    laid = css("#laid-{word}")
    if not tab.is_visible(laid) { continue }
    tab.press_in(laid, "enter")
    expect tab.count(css(".landing")) == 3
    tab.press("enter")
    expect tab.is_focused(laid) and tab.screen() == before
  }
}

test "a hint doesn't say that a word can't stay when it could" {
  // Either CASTLE or FLOUR has to make way for PETAL.
  tab = open_tab("/?day=2")
  words = `[{"word":"castle","row":1,"start":1},{"word":"flour","row":2,"start":5}]`
  tab.store(:local, "railway-market", `{"markets":{"day 2":{"words":` + words + "}}}")
  tab.reload()
  expect press_hint(tab)
    == "CASTLE suits stall 1. It came from stall 2, because the market can't be finished with it there, unless another stall changes instead."
}

test "a hint doesn't ask for a fold that it has just given" {
  // SHOWERED fills its stall, so there's nowhere to slide it.
  tab = open_tab("/?fair=16")
  said = press_hint(tab)
  expect tab.is_visible("SHOWERED on stall 1") and tab.count(css(".nudge")) == 0
  expect said == "SHOWERED suits stall 1, and that's where it folds."
}
