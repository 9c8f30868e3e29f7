import random { Rng }
import test_tabs { BrowserTab, css, open_tab }
import ../helpers { Silence, lay, readings, run_trains }
import ./speaker { Speaker }

with test_tabs, Speaker = Silence {}

type Deed = lay | press | hint | clear | run | reload

const words: List<Text> = ["planet", "spoon", "beard"]
const keys: List<Text> = ["left", "right", "up", "down", "delete"]

data Turn { deed: Deed, word: Text, stall: Int, key: Text }

fn any_turn(edit rng: Rng) -> Turn {
  Turn {
    deed: Deed.all[rng.below(Deed.all.size)],
    word: words[rng.below(words.size)],
    stall: 1 + rng.below(3),
    key: keys[rng.below(keys.size)],
  }
}

fn carry_out(tab: BrowserTab, turn: Turn) {
  is_bare = tab.is_disabled("Clear")
  laid = css("#laid-{turn.word}")
  match turn.deed {
    :lay => if not tab.is_visible(laid) { lay(tab, turn.word.upper_ascii(), turn.stall) }
    :press => if tab.is_visible(laid) { tab.press_in(laid, turn.key) }
    :hint => tab.click("Hint")
    :clear => if not is_bare { tab.click("Clear") }
    :run => if not is_bare { run_trains(tab) }
    :reload => tab.reload()
  }
}

// Each stall's readings, and the best stars.
fn shown(tab: BrowserTab) -> (List<List<Text>>, Text?) {
  stalls = List.filled_by(3, row => tab.texts(css("tbody tr:nth-child({row + 1}) .reading")))
  (stalls, tab.attribute(css(".notice .stars"), "aria-label"))
}

test "a market that's played in two tabs goes just as it would in one" {
  set_time_limit(120s)
  var rng = random.new(each(0..4))
  (first, second) = (open_tab("/?day=1"), open_tab("/?day=1"))
  alone = open_tab("/?day=1", browser: "alone")
  for _ in 0..40 {
    turn = any_turn(edit rng)
    carry_out(if rng.chance(0.5) { first } else { second }, turn)
    carry_out(alone, turn)
    expect shown(first) == shown(alone) and shown(second) == shown(alone)
  }
}

test "Undo isn't offered once another tab has moved" {
  (first, second) = (open_tab("/?day=1"), open_tab("/?day=1"))
  first.click("Clear")
  expect first.is_visible("Undo")
  lay(second, "SPOON", 2)
  expect not first.is_visible("Undo")
}

test "the first day's example is still there after the trains have run and the page is reloaded" {
  tab = open_tab("/?day=1")
  run_trains(tab)
  tab.reload()
  expect readings(tab) == ["PLANT", "PLAT"]
}

test "words that can't be saved stay on the market, and the player is told" {
  tab = open_tab("/?day=1")
  lay(tab, "SPOON", 2)
  tab.set_storage_full(true)
  lay(tab, "BEARD", 3)
  run_trains(tab)
  expect tab.count(css(".word")) == 3
  expect tab.is_visible("Your changes couldn't be saved on this device.")
}
