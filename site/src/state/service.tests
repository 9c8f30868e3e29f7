import test_tabs { BrowserTab, becomes_true, css, open_tab, role, wait }
import ../helpers { Silence, hinged, lay, verdicts }
import ./speaker { Speaker }

with test_tabs, Speaker = Silence {}

// PLANET will read PLANT and PLAT, and BEARD will read BERD and BRD.
fn open_market() -> BrowserTab {
  tab = open_tab("/")
  tab.set_frame_rate(20)
  lay(tab, "BEARD", 3)
  tab
}

fn showing(tab: BrowserTab, word: Str) -> Text {
  tab.texts(css("#laid-{word} .awning:not(.folded)")).join("")
}

// Watches a whole day, and lists each thing that a word showed in turn.
fn watch(tab: BrowserTab, word: Str) -> List<Text> {
  var seen: List<Text> = [showing(tab, word)]
  tab.click("Run the trains")
  while tab.is_visible("Skip to the end") {
    wait(100ms)
    now = showing(tab, word)
    if seen.last() != now { seen.push(now) }
  }

  seen
}

test "each train folds away just its own letters, and they all come back in order" {
  expect watch(open_market(), "planet") == ["PLANET", "PLANT", "PLANET", "PLAT", "PLANET"]
}

test "a stall that's shut for one train is whole again for the next" {
  tab = open_market()
  expect watch(tab, "beard") == ["BEARD", "BERD", "BEARD", "BRD", "BEARD"]
  expect tab.texts(css(".result strong")) == ["3 of 9 coins"] and tab.count(css(".shut")) == 0
}

test "a stall is judged as the train reaches it, and its sign shows the two ends together" {
  tab = open_market()
  tab.click("Run the trains")
  expect tab.texts(css(".result strong")) == ["0 coins"]
  wait(1s)
  expect tab.is_visible(role(:img, "The 07:15 train"))
  expect tab.texts(css(".placard .reading")) == ["PLANT"] and tab.texts(css(".coin")) == ["+1"]
  expect verdicts(tab) == ["1 coin", "a word?", "a word?", "a word?"]
  wait(700ms)
  expect tab.texts(css(".placard.shuts .reading")) == ["BERD"]
  expect tab.count(css("#laid-beard.shut")) == 1 and tab.count(css(".shut")) == 1

  expect becomes_true(5s, () => tab.texts(css(".coin")) == ["+2"])
  expect tab.is_visible(role(:img, "The 10:40 train"))
  expect verdicts(tab) == ["1 coin", "2 coins", "shut", "a word?"]
  expect tab.texts(css(".result strong")) == ["3 coins"]
}

test "nothing can be moved while a train is running" {
  tab = open_market()
  tab.click("Run the trains")
  wait(1s)
  tab.focus("PLANET on stall 1")
  for key in ["right", "down", "enter", "delete"] { tab.press(key) }
  expect tab.is_disabled("SPOON") and tab.count(css(".nudge, .landing")) == 0
  tab.click("Skip to the end")
  expect tab.is_visible("PLANET on stall 1") and hinged(tab, "PLANET") == "NE"
}

test "starting the trains puts away a word in the hand, and no hint comes until they've gone" {
  tab = open_market()
  tab.click("Hint")
  tab.click("BEARD on stall 3")
  expect tab.count(css(".landing")) == 3 and tab.count(css(".hint")) == 1
  tab.press("r")
  expect tab.count(css(".landing, .hint")) == 0
  tab.press("h")
  expect tab.count(css(".hint")) == 0 and tab.is_visible("Skip to the end")
}

test "skipping ends the day at once, and no train turns up afterward" {
  tab = open_market()
  tab.click("Run the trains")
  wait(1s)
  tab.click("Skip to the end")
  expect showing(tab, "planet") == "PLANET"
  expect verdicts(tab) == ["1 coin", "2 coins", "shut", "shut"]
  wait(4s)
  expect tab.count(css(".passing")) == 0 and tab.texts(css(".result strong")) == ["3 of 9 coins"]
}

test "a double click starts the trains without skipping them" {
  tab = open_market()
  tab.double_click("Run the trains")
  expect tab.is_visible("Skip to the end")
}

test "a train's strip of ground and its wagons are drawn over the columns that it hides" {
  tab = open_market()

  // The Local covers the columns 5 and 6 in every row, which is from 320 to 440.
  strip = tab.attribute(css(".sweep.train-local"), "d") else panic("the strip has no outline")
  expect strip.starts_with("M320 ") and strip.contains("h120")
  tab.click("Run the trains")
  expect becomes_true(6s, () => tab.texts(css(".coin")) == ["+2"])
  wagon = tab.attribute(css(".cars > g:first-child"), "transform") else panic("there's no wagon")
  expect wagon.starts_with("translate(380.0 ")
}
