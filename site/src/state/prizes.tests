import random { Rng }
import test_tabs { BrowserTab, css, open_tab, role }
import ../helpers {
  Silence, award, best_stars, buy_hint, fill, hold_key, laid_words, lay, readings, run_trains,
  tries_left, tries_used, win,
}
import ./speaker { Speaker }

with test_tabs, Speaker = Silence {}

test "a run needs every stall, a repeat is free, and a win on the second try is Silver" {
  tab = open_tab("/?prize=42")
  fill(tab, 42, wrong: [2, 5])
  tab.click("Take back TERRACE")
  tab.press("r")
  expect tab.is_disabled("Run the trains") and not tab.is_visible("Skip to the end")
  expect tab.is_visible("A run needs a word on every stall.") and tries_left(tab) == "3 tries left"

  fill(tab, 42, wrong: [2, 5])
  expect tab.is_visible("Running the trains uses one.")
  run_trains(tab)
  expect tries_left(tab) == "2 tries left" and award(tab) == ""
  expect tab.count(css(".square.traded")) == 3 and tab.is_visible(role(:img, "Stall 5 was shut"))

  tab.click("Slide TERRACE left")
  tab.click("Slide TERRACE right")
  expect tab.is_visible("You've tried this, so a run is free.")
  run_trains(tab)
  expect tries_left(tab) == "2 tries left"

  fill(tab, 42)
  run_trains(tab)
  expect award(tab) == "Silver" and best_stars(tab) == 3
}

test "a run counts in every tab as soon as it starts, even after a reload or a change of market" {
  (first, second) = (open_tab("/?prize=42"), open_tab("/?prize=42"))
  fill(first, 42, wrong: [1])
  first.click("Run the trains")
  first.reload()
  expect tries_left(first) == "2 tries left" and tries_left(second) == "2 tries left"

  fill(second, 42)
  second.click("Run the trains")
  second.click("Markets")
  second.click("Day 1: Opening day, 0 of 3 stars")
  expect award(first) == "Silver" and second.count(css(".tries")) == 0
  second.back()
  expect award(second) == "Silver"
}

test "once the result is decided, any run is free and leaves it as it is" {
  set_time_limit(120s)
  tab = open_tab("/?prize=42")
  for stall in 1..=3 {
    fill(tab, 42, wrong: [stall])
    run_trains(tab)
    tab.click("Clear")
  }

  expect award(tab) == "No rosette" and best_stars(tab) == 2
  lay(tab, "TERRACE", 1)
  run_trains(tab)
  tab.click("Clear")
  fill(tab, 42)
  run_trains(tab)
  expect award(tab) == "No rosette" and tries_used(tab) == 3
  expect best_stars(tab) == 3
}

test "a hint asks first, and uses a try even if it only says that every stall is ready" {
  tab = open_tab("/?prize=43")
  tab.press("h")
  expect tab.is_visible("Use a try for a hint?")
  if each(false, true) { tab.click("No hint") } else { tab.press("escape") }
  expect tab.count(css(".word, .hint, dialog")) == 0 and tries_left(tab) == "3 tries left"

  fill(tab, 43)
  buy_hint(tab)
  expect tab.texts(css(".hint")) == ["Every stall is ready for the trains."]
  expect tries_left(tab) == "2 tries left"
  run_trains(tab)
  expect award(tab) == "Silver"
}

test "three hints give no rosette, and after them hints are free and can win three stars" {
  tab = open_tab("/?prize=44")
  for _ in 0..2 { buy_hint(tab) }
  tab.click("Hint")
  expect tab.is_visible("Use your last try for a hint?") and award(tab) == ""
  tab.click("Use a try")
  expect award(tab) == "No rosette" and laid_words(tab).size == 2

  win(tab)
  expect best_stars(tab) == 3
  for button in ["Clear", "Undo"] { tab.click(button) }
  tab.reload()
  expect award(tab) == "No rosette" and tab.texts(css(".tries li")) == ["Hint", "Hint", "Hint"]
}

test "a key that's held down doesn't agree to a hint" {
  tab = open_tab("/?prize=43")
  key = each("enter", "space", "h")
  tab.focus("Hint")
  hold_key(tab, key, 6)
  expect tries_left(tab) == "3 tries left"
}

test "going Back from the question takes no try and gives no hint, at either prize fair" {
  tab = open_tab("/?prize=43")
  tab.visit("/?prize=44")
  tab.click("Hint")
  tab.back()
  expect tab.count(css(".word, .hint, dialog")) == 0 and tries_left(tab) == "3 tries left"
  tab.forward()
  expect tab.count(css(".word, .hint, dialog")) == 0 and tries_left(tab) == "3 tries left"
}

test "two tabs that both ask for the last try use it once" {
  (first, second) = (open_tab("/?prize=44"), open_tab("/?prize=44"))
  for tab in [first, second] { buy_hint(tab) }
  for button in ["Hint", "Use a try"] {
    for tab in [first, second] { tab.click(button) }
  }

  for tab in [first, second] { expect award(tab) == "No rosette" and tries_used(tab) == 3 }
}

test "a hint that's agreed to after another tab has won leaves the rosette as it is" {
  (first, second) = (open_tab("/?prize=44"), open_tab("/?prize=44"))
  first.click("Hint")
  fill(second, 44)
  run_trains(second)
  first.click("Use a try")
  expect award(first) == "Gold" and tries_used(first) == 1
}

test "BARM still shuts its stall in fair 684" {
  tab = open_tab("/?fair=684")
  lay(tab, "BARMAN", 3)
  for _ in 0..3 { tab.press("left") }
  run_trains(tab)
  expect tab.texts(css("td.train-local .shuts .reading")) == ["BARM"]
}

type Deed =
  | arrange
  | run
  | run_and_reload
  | run_and_leave
  | hint
  | decline
  | clear_and_undo
  | reload

// The rules of tries, on what the page shows. A try is what the timetable read, or none for a hint.
data Model { used: List<List<Text>?> = [], result: Text = "" }

fn Model.use(edit self, shown: List<Text>?, is_win: Bool) {
  if @result != "" or (shown is not none and @used.has(shown)) { return }
  @used.push(shown)
  if is_win {
    @result = ["Gold", "Silver", "Bronze"][@used.size - 1]
  } else if @used.size == 3 {
    @result = "No rosette"
  }
}

fn start_trains(tab: BrowserTab, edit model: Model) {
  answers = "SEWING SWING WING FORGE FORE FOR TRACE RACE ACE CODED COED COD DOLING DOING DING"
  shown = readings(tab)
  is_full = shown.size == 15
  tab.press("r")
  expect tab.is_visible("Skip to the end") == (is_full or (model.result != "" and shown.size > 0))
  if is_full { model.use(shown, shown.join(" ") == answers) }
}

fn carry_out(tab: BrowserTab, deed: Deed, edit model: Model, edit rng: Rng) {
  match deed {
    :arrange => {
      if tab.is_enabled("Clear") { tab.click("Clear") }
      fill(tab, 42, wrong: if rng.chance(0.3) { [] } else { [1 + rng.below(2)] })
    }
    :run => {
      start_trains(tab, edit model)
      tab.press("r")
    }
    :run_and_reload => {
      start_trains(tab, edit model)
      tab.reload()
    }
    :run_and_leave => {
      start_trains(tab, edit model)
      tab.visit("/?day=1")
      tab.back()
    }
    :hint => {
      if model.result == "" { buy_hint(tab) } else { tab.click("Hint") }
      model.use(none, false)
    }
    :decline => if model.result == "" {
      for button in ["Hint", "No hint"] { tab.click(button) }
    }
    :clear_and_undo => if tab.is_enabled("Clear") {
      for button in ["Clear", "Undo"] { tab.click(button) }
    }
    :reload => tab.reload()
  }
}

test "any play in two tabs uses the tries and gets the result that the rules give" {
  set_time_limit(120s)
  var rng = random.new(each(0..8)), model = Model {}
  tabs = [open_tab("/?prize=42"), open_tab("/?prize=42")]
  for turn in 0..18 {
    deed = if turn % 6 == 1 { Deed.arrange } else { Deed.all[rng.below(Deed.all.size)] }
    carry_out(tabs[rng.below(2)], deed, edit model, edit rng)
    for tab in tabs {
      left = ["3 tries left", "2 tries left", "1 try left"].get(model.used.size)
      expect tries_left(tab) == if model.result == "" { left } else { "" }
      expect tries_used(tab) == model.used.size and award(tab) == model.result
    }
  }
}
