// Keeping words and stars in step between tabs. The tries that they share are in prizes.tests.
import random { Rng }
import test_tabs { BrowserTab, css, open_tab }
import ../helpers { Silence, best_stars, follow_hints, lay, readings, run_trains, title, win }
import ./speaker { Speaker }

with test_tabs, Speaker = Silence {}

test "two tabs keep each other's progress" {
  first = open_tab("/?day=1")
  second = open_tab("/?day=2")
  win(first)
  lay(second, "FLOUR", 1)
  first.visit("/")
  expect title(first) == "Round the bend" and first.is_visible("FLOUR on stall 1")
}

test "a tab that was left open doesn't wipe out the words that another has laid" {
  first = open_tab("/?day=2")
  second = open_tab("/?day=2")
  lay(first, "FLOUR", 1)
  lay(second, "PETAL", 2)
  first.reload()
  expect first.is_visible("FLOUR on stall 1") and first.is_visible("PETAL on stall 2")
}

test "a day that ends in one tab keeps its stars, and the words that another has since laid" {
  first = open_tab("/?day=1")
  second = open_tab("/?day=1")
  follow_hints(first)
  first.click("Run the trains")
  second.reload()
  second.click("Take back SPOON")
  expect first.is_visible("SPOON on stall 2")
  first.click("Skip to the end")
  second.reload()
  for tab in [first, second] {
    expect readings(tab) == ["PLANT", "PLAT", "BEAD", "BED"]
    expect best_stars(tab) == 3
  }
}

type Deed = lay | press | hint | clear | run | reload

const words: List<Text> = ["planet", "spoon", "beard"]
const keys: List<Text> = ["left", "right", "up", "down", "delete"]

data Turn { deed: Deed, word: Text, stall: Int, key: Text }

fn any_turn(edit rng: Rng) -> Turn {
  Turn {
    deed: Deed.all[rng.below(Deed.all.size)],
    word: words[rng.below(words.size)],
    stall: 1 + rng.below(3),
    key: keys[rng.below(keys.size)],
  }
}

fn carry_out(tab: BrowserTab, turn: Turn) {
  is_bare = tab.is_disabled("Clear")
  laid = css("#laid-{turn.word}")
  match turn.deed {
    :lay => if not tab.is_visible(laid) { lay(tab, turn.word.upper_ascii(), turn.stall) }
    :press => if tab.is_visible(laid) { tab.press_in(laid, turn.key) }
    :hint => tab.click("Hint")
    :clear => if not is_bare { tab.click("Clear") }
    :run => if not is_bare { run_trains(tab) }
    :reload => tab.reload()
  }
}

// Each stall's readings, and the best stars.
fn shown(tab: BrowserTab) -> (List<List<Text>>, Int) {
  stalls = List.filled_by(3, row => tab.texts(css("tbody tr:nth-child({row + 1}) .reading")))
  (stalls, best_stars(tab))
}

test "a market that's played in two tabs goes just as it would in one" {
  set_time_limit(120s)
  var rng = random.new(each(0..4))
  (first, second) = (open_tab("/?day=1"), open_tab("/?day=1"))
  alone = open_tab("/?day=1", browser: "alone")
  for _ in 0..40 {
    turn = any_turn(edit rng)
    carry_out(if rng.chance(0.5) { first } else { second }, turn)
    carry_out(alone, turn)
    expect shown(first) == shown(alone) and shown(second) == shown(alone)
  }
}

test "Undo isn't offered once another tab has moved" {
  (first, second) = (open_tab("/?day=1"), open_tab("/?day=1"))
  first.click("Clear")
  expect first.is_visible("Undo")
  lay(second, "SPOON", 2)
  expect not first.is_visible("Undo")
}
