import random { Rng }
import test_tabs { BrowserTab, css, open_tab, wait }
import ../helpers {
  Silence, best_stars, laid_names, laid_words, lay, load_file, readings, run_trains, save_file,
}
import ../rules/backup { Backup }
import ../rules/prize_record { Record }
import ./speaker { Speaker }

with test_tabs, Speaker = Silence {}

type Deed = lay | press | hint | clear | run | reload

const words: List<Text> = ["planet", "spoon", "beard"]
const keys: List<Text> = ["left", "right", "up", "down", "delete"]

data Turn { deed: Deed, word: Text, stall: Int, key: Text }

fn any_turn(edit rng: Rng) -> Turn {
  Turn {
    deed: Deed.all[rng.below(Deed.all.size)],
    word: words[rng.below(words.size)],
    stall: 1 + rng.below(3),
    key: keys[rng.below(keys.size)],
  }
}

fn carry_out(tab: BrowserTab, turn: Turn) {
  is_bare = tab.is_disabled("Clear")
  laid = css("#laid-{turn.word}")
  match turn.deed {
    :lay => if not tab.is_visible(laid) { lay(tab, turn.word.upper_ascii(), turn.stall) }
    :press => if tab.is_visible(laid) { tab.press_in(laid, turn.key) }
    :hint => tab.click("Hint")
    :clear => if not is_bare { tab.click("Clear") }
    :run => if not is_bare { run_trains(tab) }
    :reload => tab.reload()
  }
}

// Each stall's readings, and the best stars.
fn shown(tab: BrowserTab) -> (List<List<Text>>, Int) {
  stalls = List.filled_by(3, row => tab.texts(css("tbody tr:nth-child({row + 1}) .reading")))
  (stalls, best_stars(tab))
}

test "a market that's played in two tabs goes just as it would in one" {
  set_time_limit(120s)
  var rng = random.new(each(0..4))
  (first, second) = (open_tab("/?day=1"), open_tab("/?day=1"))
  alone = open_tab("/?day=1", browser: "alone")
  for _ in 0..40 {
    turn = any_turn(edit rng)
    carry_out(if rng.chance(0.5) { first } else { second }, turn)
    carry_out(alone, turn)
    expect shown(first) == shown(alone) and shown(second) == shown(alone)
  }
}

test "Undo isn't offered once another tab has moved" {
  (first, second) = (open_tab("/?day=1"), open_tab("/?day=1"))
  first.click("Clear")
  expect first.is_visible("Undo")
  lay(second, "SPOON", 2)
  expect not first.is_visible("Undo")
}

test "the first day's example is still there after the trains have run and the page is reloaded" {
  tab = open_tab("/?day=1")
  run_trains(tab)
  tab.reload()
  expect readings(tab) == ["PLANT", "PLAT"]
}

test "words that can't be saved stay on the market, and the player is told" {
  tab = open_tab("/?day=1")
  lay(tab, "SPOON", 2)
  tab.set_storage_full(true)
  lay(tab, "BEARD", 3)
  run_trains(tab)
  expect tab.count(css(".word")) == 3
  expect tab.is_visible("Your changes couldn't be saved on this device.")
}

test "the warning goes once all is saved, and comes again if another save fails" {
  tab = open_tab("/?day=2")
  for is_full in [true, false, true] {
    tab.set_storage_full(is_full)
    tab.click("Hint")
    expect tab.is_visible("Your changes couldn't be saved on this device.") == is_full
  }
}

test "words that have given way don't return when the saved ones change back" {
  (tab, other) = (open_tab("/?day=2"), open_tab("/?day=2"))
  lay(other, "FLOUR", 1)
  tab.set_storage_full(true)
  lay(tab, "CASTLE", 3)
  tab.set_storage_full(false)
  lay(other, "PETAL", 2)
  other.click("Take back PETAL")
  run_trains(tab)
  for each_tab in [tab, other] { expect laid_names(each_tab) == ["FLOUR"] }
}

test "a tab that failed to save keeps what another saved, even if it hasn't heard of that" {
  (tab, other) = (open_tab("/?day=2"), open_tab("/?day=3", browser: "other"))
  tab.set_storage_full(true)
  lay(tab, "FLOUR", 1)
  tab.set_storage_full(false)
  lay(other, "MARKET", 1)
  tab.store(:local, slot_key, other.stored(:local, slot_key), is_heard: false)
  lay(tab, "PETAL", 2)
  tab.reload()
  expect tab.is_visible("FLOUR on stall 1") and tab.is_visible("PETAL on stall 2")
  tab.visit("/?day=3")
  expect tab.is_visible("MARKET on stall 1")
}

test "progress that can't be read is put aside by a move, and not written over" {
  tab = open_tab("/?day=2")
  tab.store(:local, slot_key, "scribble")
  lay(tab, "FLOUR", 1)
  expect tab.stored(:local, "{slot_key}.unread") == "scribble"
}

// What one tab hasn't saved of one day.
data Owed { words: List<SavedWord>? = none, stars: Stars = 0 }

// README.md's rules for tabs that can't always save. `kept` is by day, and `owed` by tab and day.
data Model {
  kept: Map<Int, SavedMarket> = Map(),
  owed: Map<(Int, Int), Owed> = Map(),
  has_room: Bool = true,
}

fn Model.seen(self, tab: Int, day: Int) -> SavedMarket {
  (kept, owed) = (@kept.get(day) else SavedMarket {}, @owed.get((tab, day)) else Owed {})
  SavedMarket { best: max(kept.best, owed.stars), words: owed.words else kept.words }
}

fn Model.keep(edit self, day: Int, market: SavedMarket) {
  if @kept.get(day)?.words != market.words {
    for tab in 0..3 {
      if edit @owed.get((tab, day)) is some(owed) { owed.words = none }
    }
  }

  @kept[day] = SavedMarket { ..market, best: max(market.best, @kept.get(day)?.best else 0) }
}

fn Model.save(edit self, tab: Int) {
  if not @has_room { return }
  for day in [2, 3] {
    if @owed.has((tab, day)) { @keep(day, @seen(tab, day)) }
    _ = @owed.swap_remove((tab, day))
  }
}

type Step = move | clear | run | other_day | load | reload | fill_or_make_room

const steps = [
  Step.move,
  :move,
  :move,
  :move,
  :clear,
  :run,
  :run,
  :other_day,
  :load,
  :reload,
  :fill_or_make_room,
  :fill_or_make_room,
]

const loaded = SavedMarket { best: 1, words: [SavedWord { word: "petal", row: 0, start: 3 }] }

fn day_of(tab: BrowserTab) -> Int {
  if tab.address() == "/?day=2" { 2 } else { 3 }
}

fn press_to_move(tab: BrowserTab, number: Int, button: Str, edit model: Model) {
  before = laid_words(tab)
  if tab.is_enabled(button) { tab.click(button) }
  if laid_words(tab) == before { return }
  model.owed.get_or_insert((number, day_of(tab)), Owed {}).words = laid_words(tab)
  model.save(number)
}

fn take_step(tab: BrowserTab, number: Int, step: Step, edit model: Model) {
  match step {
    :move => for _ in 0..3 { press_to_move(tab, number, "Hint", edit model) }
    :clear => press_to_move(tab, number, "Clear", edit model)
    :run => if tab.is_enabled("Run the trains") {
      run_trains(tab)
      stars = Stars.of(tab.count(css(".result .stars .won"))) else panic("too many stars")
      edit owed = model.owed.get_or_insert((number, day_of(tab)), Owed {})
      owed.stars = max(owed.stars, stars)
      model.save(number)
    }
    :other_day => {
      tab.click("Markets")
      tab.click(css(".ticket[href='?day={5 - day_of(tab)}']"))
    }
    :load => {
      file = Backup.of(Progress { markets: Map.of([loaded], it => ("day 2", it)) }, Record())
      load_file(tab, file.text())
      model.save(number)
      if model.has_room { model.keep(2, loaded) }
    }
    :reload => {
      tab.reload()
      model.owed.retain((key, _) => key.0 != number)
    }
    :fill_or_make_room => {
      model.has_room = not model.has_room
      tab.set_storage_full(not model.has_room)
    }
  }
}

test "three tabs keep, show and put in a file all that they should, as storage fills and empties" {
  set_time_limit(120s)
  var rng = random.new(each(0..6)), model = Model {}
  tabs = [open_tab("/?day=2"), open_tab("/?day=2"), open_tab("/?day=3")]
  for _ in 0..40 {
    number = rng.below(3)
    take_step(tabs[number], number, steps[rng.below(steps.size)], edit model)
    for i, tab in tabs { expect laid_words(tab) == model.seen(i, day_of(tab)).words }

    // A browser drops a tab's downloads after the tenth in a second.
    wait(1s)
    saver = rng.below(3)
    file = Backup.read(save_file(tabs[saver])).progress
    stored = json.decode<Progress>(tabs[0].stored(:local, "railway-market") else "\{}")
    for day in [2, 3] {
      expect (file.markets.get("day {day}") else SavedMarket {}) == model.seen(saver, day)
      expect stored.markets.get("day {day}") == model.kept.get(day)
    }
  }
}
