import test_tabs { css, open_tab, role }
import ../helpers { Silence, lay, readings, run_trains, verdicts }
import ../state/speaker { Speaker }

with test_tabs, Speaker = Silence {}

test "the timetable is shown before any train has run" {
  tab = open_tab("/")
  expect tab.texts(css("thead time")) == ["07:15", "10:40"]
  expect tab.texts(css("thead .gauge")) == ["1 wide", "2 wide"]
  expect tab.count(css("thead .train-milk i")) == 1 and tab.count(css("thead .train-local i")) == 2
}

test "readings follow a word as it slides, but verdicts wait for the trains" {
  tab = open_tab("/")
  lay(tab, "SPOON", 1)
  expect readings(tab) == ["SPON", "SON"] and verdicts(tab) == ["a word?", "a word?"]
  run_trains(tab)
  expect verdicts(tab) == ["shut", "2 coins"]
  tab.click("Slide SPOON right")
  expect readings(tab) == ["SOON", "OON"] and verdicts(tab) == ["a word?", "a word?"]
  run_trains(tab)
  expect verdicts(tab) == ["1 coin", "shut"]
}

test "changing one stall withdraws the result, but leaves the other stalls' verdicts" {
  tab = open_tab("/")
  lay(tab, "SPOON", 1)
  lay(tab, "BEARD", 3)
  tab.click("Slide BEARD left")
  run_trains(tab)
  expect tab.texts(css(".result strong")) == ["5 of 9 coins"]
  expect tab.is_visible("1 of 3 stalls traded all day.")
    and tab.is_visible(role(:img, "1 of 3 stars"))

  tab.click("Slide SPOON left")
  expect verdicts(tab) == ["a word?", "a word?", "1 coin", "2 coins"]
  expect tab.count(css(".result")) == 0
}

test "the entries below each stall, which a phone shows, are that stall's" {
  tab = open_tab("/")
  tab.resize(390, 800)
  lay(tab, "BEARD", 3)
  expect tab.texts(css(".entries-below .reading")) == ["PLANT", "PLAT", "BERD", "BRD"]
}
