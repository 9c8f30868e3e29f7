// What becomes of words and stars that a tab couldn't save.
import json
import random { Rng }
import test_tabs { BrowserTab, css, open_tab, wait }
import ../helpers {
  Silence, award, best_stars, fill, laid_names, laid_words, lay, load_file, readings, run_trains,
  save_file, screens, win,
}
import ../rules/backup { Backup }
import ../rules/played { Progress, SavedMarket, SavedWord }
import ../rules/prize_record { Record }
import ../rules/takings { Stars }
import ./speaker { Speaker }

with test_tabs, Speaker = Silence {}

const unsaved_warning = "Your changes couldn't be saved on this device."

test "words that can't be saved stay on the market, and the player is told" {
  tab = open_tab("/?day=1")
  lay(tab, "SPOON", 2)
  tab.set_storage_full(true)
  lay(tab, "BEARD", 3)
  run_trains(tab)
  expect tab.count(css(".word")) == 3
  expect tab.is_visible(unsaved_warning)
}

test "the warning goes once all is saved, and comes again if another save fails" {
  tab = open_tab("/?day=2")
  for is_full in [true, false, true] {
    tab.set_storage_full(is_full)
    tab.click("Hint")
    expect tab.is_visible(unsaved_warning) == is_full
  }
}

test "words that have given way don't return when the saved ones change back" {
  (tab, other) = (open_tab("/?day=2"), open_tab("/?day=2"))
  lay(other, "FLOUR", 1)
  tab.set_storage_full(true)
  lay(tab, "CASTLE", 3)
  tab.set_storage_full(false)
  lay(other, "PETAL", 2)
  other.click("Take back PETAL")
  run_trains(tab)
  for each_tab in [tab, other] { expect laid_names(each_tab) == ["FLOUR"] }
}

test "a tab that failed to save keeps what another saved, even if it hasn't heard of that" {
  (tab, other) = (open_tab("/?day=2"), open_tab("/?day=3", browser: "other"))
  tab.set_storage_full(true)
  lay(tab, "FLOUR", 1)
  tab.set_storage_full(false)
  lay(other, "MARKET", 1)
  tab.store(:local, "railway-market", other.stored(:local, "railway-market"), is_heard: false)
  lay(tab, "PETAL", 2)
  tab.reload()
  expect tab.is_visible("FLOUR on stall 1") and tab.is_visible("PETAL on stall 2")
  tab.visit("/?day=3")
  expect tab.is_visible("MARKET on stall 1")
}

// What a market shows of its words and its best stars.
fn words_and_stars(tab: BrowserTab) -> (List<Text>, Int) { (readings(tab), best_stars(tab)) }

fn after_visiting(tab: BrowserTab, address: Str) -> (List<Text>, Int) {
  tab.visit(address)
  words_and_stars(tab)
}

// Day 5 is open, with BOBCAT on a stall but not saved, and there's room again.
fn after_a_failed_save() -> BrowserTab {
  tab = open_tab("/?day=5")
  tab.set_storage_full(true)
  lay(tab, "BOBCAT", 1)
  expect tab.is_visible(unsaved_warning)
  tab.click("Dismiss")
  tab.set_storage_full(false)
  tab
}

test "after a failed save, that tab's win and another tab's are both kept" {
  set_time_limit(120s)
  (a, b) = (after_a_failed_save(), open_tab("/?day=2"))
  for tab in [b, a] { win(tab) }
  (day_5, day_2) = (words_and_stars(a), words_and_stars(b))
  expect day_5.1 == 3 and day_2.1 == 3
  a.click("Markets")
  expect a.is_visible("Day 2: Round the bend, 3 of 3 stars")
  expect a.is_visible("Day 5: Word gets around, 3 of 3 stars")
  a.click("Close")

  (file, fresh) = (save_file(a), open_tab("/", browser: "fresh"))
  for tab in [fresh, a] { expect load_file(tab, file) == "Loaded 2 markets." }
  for tab in [fresh, a, b] {
    expect after_visiting(tab, "/?day=5") == day_5 and after_visiting(tab, "/?day=2") == day_2
  }
}

test "after a failed save, that tab's file has what another has loaded, with or without room" {
  set_time_limit(120s)
  old_one = open_tab("/?day=2", browser: "old")
  win(old_one)
  old_one.visit("/?day=3")
  lay(old_one, "MARKET", 1)
  old_one.visit("/?prize=42")
  fill(old_one, 42)
  run_trains(old_one)

  (a, b, fresh) = (after_a_failed_save(), open_tab("/"), open_tab("/", browser: "fresh"))
  expect load_file(b, save_file(old_one)) == "Loaded 3 markets."
  a.set_storage_full(each(false, true))
  expect load_file(fresh, save_file(a)) == "Loaded 4 markets."
  addresses = ["/?day=2", "/?day=3", "/?prize=42"]
  expect screens(fresh, addresses) == screens(old_one, addresses) and award(fresh) == "Gold"
  fresh.visit("/?day=5")
  expect fresh.is_visible("BOBCAT on stall 1")
}

test "unsaved words give way to those that another tab saves, and the better stars are kept" {
  (a, b) = (open_tab("/?day=2"), open_tab("/?day=2"))
  a.set_storage_full(true)
  win(a)
  a.set_storage_full(false)
  lay(b, "PETAL", 1)
  petal = readings(b)
  a.click("Markets")
  a.click(css(".ticket[href='?day=3']"))
  lay(a, "MARKET", 1)
  a.back()
  for _ in 0..2 {
    for tab in [a, b] {
      expect words_and_stars(tab) == (petal, 3)
      tab.reload()
    }
  }

  b.visit("/?day=3")
  expect b.is_visible("MARKET on stall 1")
}

test "if storage fills during a winning run, a reload keeps the rosette and not the stars" {
  tab = open_tab("/?prize=42")
  fill(tab, 42)
  tab.click("Run the trains")
  tab.set_storage_full(true)
  tab.click("Skip to the end")
  expect award(tab) == "Gold" and best_stars(tab) == 3 and tab.is_visible(unsaved_warning)
  expect Backup.read(save_file(tab)).progress.markets.get("prize 42")?.best == 3
  tab.reload()
  expect award(tab) == "Gold" and laid_words(tab).size == 5 and best_stars(tab) == 0
}

fn file_with_day_2(market: SavedMarket) -> Text {
  Backup.of(Progress { markets: Map.of([market], it => ("day 2", it)) }, Record()).text()
}

test "a file's words replace unsaved ones, and unsaved stars are kept" {
  tab = open_tab("/?day=2")
  tab.set_storage_full(true)
  win(tab)
  tab.set_storage_full(false)
  petal = SavedWord { word: "petal", row: 1, start: 3 }
  expect load_file(tab, file_with_day_2(SavedMarket { words: [petal] })) == "Loaded 1 market."
  for _ in 0..2 {
    expect laid_words(tab) == [petal] and best_stars(tab) == 3
    tab.reload()
  }
}

// What one tab hasn't saved of one day.
data Owed { words: List<SavedWord>? = none, stars: Stars = 0 }

// README.md's rules for tabs that can't always save. `kept` is by day, and `owed` by tab and day.
data Model {
  kept: Map<Int, SavedMarket> = Map(),
  owed: Map<(Int, Int), Owed> = Map(),
  has_room: Bool = true,
}

fn Model.seen(self, tab: Int, day: Int) -> SavedMarket {
  (kept, owed) = (@kept.get(day) else SavedMarket {}, @owed.get((tab, day)) else Owed {})
  SavedMarket { best: max(kept.best, owed.stars), words: owed.words else kept.words }
}

fn Model.keep(edit self, day: Int, market: SavedMarket) {
  if @kept.get(day)?.words != market.words {
    for tab in 0..3 {
      if edit @owed.get((tab, day)) is some(owed) { owed.words = none }
    }
  }

  @kept[day] = SavedMarket { ..market, best: max(market.best, @kept.get(day)?.best else 0) }
}

fn Model.save(edit self, tab: Int) {
  if not @has_room { return }
  for day in [2, 3] {
    if @owed.has((tab, day)) { @keep(day, @seen(tab, day)) }
    _ = @owed.swap_remove((tab, day))
  }
}

type Step = move | clear | run | other_day | load | reload | fill_or_make_room

const steps = [
  Step.move,
  :move,
  :move,
  :move,
  :clear,
  :run,
  :run,
  :other_day,
  :load,
  :reload,
  :fill_or_make_room,
  :fill_or_make_room,
]

const loaded = SavedMarket { best: 1, words: [SavedWord { word: "petal", row: 0, start: 3 }] }

fn day_of(tab: BrowserTab) -> Int {
  if tab.address() == "/?day=2" { 2 } else { 3 }
}

fn press_to_move(tab: BrowserTab, number: Int, button: Str, edit model: Model) {
  before = laid_words(tab)
  if tab.is_enabled(button) { tab.click(button) }
  if laid_words(tab) == before { return }
  model.owed.get_or_insert((number, day_of(tab)), Owed {}).words = laid_words(tab)
  model.save(number)
}

fn take_step(tab: BrowserTab, number: Int, step: Step, edit model: Model) {
  match step {
    :move => for _ in 0..3 { press_to_move(tab, number, "Hint", edit model) }
    :clear => press_to_move(tab, number, "Clear", edit model)
    :run => if tab.is_enabled("Run the trains") {
      run_trains(tab)
      stars = Stars.of(tab.count(css(".result .stars .won"))) else panic("too many stars")
      edit owed = model.owed.get_or_insert((number, day_of(tab)), Owed {})
      owed.stars = max(owed.stars, stars)
      model.save(number)
    }
    :other_day => {
      tab.click("Markets")
      tab.click(css(".ticket[href='?day={5 - day_of(tab)}']"))
    }
    :load => {
      load_file(tab, file_with_day_2(loaded))
      model.save(number)
      if model.has_room { model.keep(2, loaded) }
    }
    :reload => {
      tab.reload()
      model.owed.retain((key, _) => key.0 != number)
    }
    :fill_or_make_room => {
      model.has_room = not model.has_room
      tab.set_storage_full(not model.has_room)
    }
  }
}

test "three tabs keep, show and put in a file all that they should, as storage fills and empties" {
  set_time_limit(120s)
  var rng = random.new(each(0..6)), model = Model {}
  tabs = [open_tab("/?day=2"), open_tab("/?day=2"), open_tab("/?day=3")]
  for _ in 0..40 {
    number = rng.below(3)
    take_step(tabs[number], number, steps[rng.below(steps.size)], edit model)
    for i, tab in tabs { expect laid_words(tab) == model.seen(i, day_of(tab)).words }

    // A browser drops a tab's downloads after the tenth in a second.
    wait(1s)
    saver = rng.below(3)
    file = Backup.read(save_file(tabs[saver])).progress
    stored = json.decode<Progress>(tabs[0].stored(:local, "railway-market") else "\{}")
    for day in [2, 3] {
      expect (file.markets.get("day {day}") else SavedMarket {}) == model.seen(saver, day)
      expect stored.markets.get("day {day}") == model.kept.get(day)
    }
  }
}
