import test_tabs { BrowserTab, css, open_tab }
import ../helpers { Silence, lay, readings, run_trains }
import ./speaker { Speaker }

with test_tabs, Speaker = Silence {}

type Word = planet | spoon | beard
type Stall = Int where 1 <= it <= 3
type Key = left | right | up | down | delete
type Deed = lay(Word, Stall) | press(Word, Key) | hint | clear | run | reload
type Turn { is_first_tab: Bool, deed: Deed }
type Turns = List<Turn> where it.size <= 6

fn carry_out(tab: BrowserTab, deed: Deed) {
  is_bare = tab.is_disabled("Clear")
  match deed {
    :lay(word, stall) => {
      name = word.name.upper_ascii()
      if tab.is_visible(name) { lay(tab, name, stall) }
    }
    :press(word, key) => {
      laid = css("#laid-{word.name}")
      if tab.is_visible(laid) { tab.press_in(laid, key.name) }
    }
    :hint => tab.click("Hint")
    :clear => if not is_bare { tab.click("Clear") }
    :run => if not is_bare { run_trains(tab) }
    :reload => tab.reload()
  }
}

// Each stall's readings, and the best stars.
fn shown(tab: BrowserTab) -> (List<List<Text>>, Text?) {
  stalls = List.filled_by(3, row => tab.texts(css("tbody tr:nth-child({row + 1}) .reading")))
  (stalls, tab.attribute(css(".notice .stars"), "aria-label"))
}

test "a market that's played in two tabs goes just as it would in one" (turns: Turns) {
  set_time_limit(120s)
  (first, second) = (open_tab("/?day=1"), open_tab("/?day=1"))
  alone = open_tab("/?day=1", browser: "alone")
  for turn in turns {
    carry_out(if turn.is_first_tab { first } else { second }, turn.deed)
    carry_out(alone, turn.deed)
    expect shown(first) == shown(alone) and shown(second) == shown(alone)
  }

  expect shown(open_tab("/?day=1")) == shown(alone)
}

test "Undo isn't offered once another tab has moved" {
  (first, second) = (open_tab("/?day=1"), open_tab("/?day=1"))
  first.click("Clear")
  expect first.is_visible("Undo")
  lay(second, "SPOON", 2)
  expect not first.is_visible("Undo")
}

test "the first day's example is still there after the trains have run and the page is reloaded" {
  tab = open_tab("/?day=1")
  run_trains(tab)
  tab.reload()
  expect readings(tab) == ["PLANT", "PLAT"]
}

test "words that can't be saved stay on the market, and the player is told" {
  tab = open_tab("/?day=1")
  lay(tab, "SPOON", 2)
  tab.set_storage_full(true)
  lay(tab, "BEARD", 3)
  run_trains(tab)
  expect tab.count(css(".word")) == 3
  expect tab.is_visible("Your changes couldn't be saved on this device.")
}
