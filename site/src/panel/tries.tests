import test_tabs { BrowserTab, css, open_tab, wait }
import ../helpers {
  Silence, arrangement, award, buy_hint, fill, place, run_trains, start_of, tries_left, win,
}
import ../layout_helpers { Pointer, Viewport, awning_at, middle, open_at }
import ../rules/folding { Placement }
import ../rules/prize_fairs
import ../state/speaker { Speaker }

with test_tabs, Speaker = Silence {}

// Prize fair 42 has three trains, and long words.
fn open_at_size() -> Viewport {
  (width, height) = each((1280, 720), (390, 700))
  window = open_at("/?prize=42", width, height)
  expect window.tab.count(css("thead time")) == 3
  window
}

fn scroll_to_stall(window: Viewport, stall: Int) {
  plate = css(".number-plate", text: "{stall}")
  window.tab.scroll_by(css("#dock"), 0.0, window.tab.bounding_box(plate).y - 100.0)
  wait(1s)
  expect window.shows(plate)
}

fn drag(window: Viewport, placement: Placement, stall: Int) {
  tab = window.tab
  scroll_to_stall(window, stall)
  Pointer.mouse.press(tab, middle(tab.bounding_box(css("#cart-{placement.word}"))))
  Pointer.mouse.move(tab, awning_at(tab, stall, placement.start, count: placement.word.size))
  Pointer.mouse.release(tab)
}

// Stalls are filled from the top, so the focus goes to the right one.
fn lay_by_keys(window: Viewport, placement: Placement) {
  tab = window.tab
  tab.press_in(css("#cart-{placement.word}"), "enter")
  tab.press("enter")
  while start_of(tab, placement.word) < placement.start { tab.press("right") }
  while start_of(tab, placement.word) > placement.start { tab.press("left") }
  wait(1s)
  expect window.shows(css("#laid-{placement.word}"))
}

type Means = dragging | clicks | keys

test "a prize fair can be won by dragging, by clicks or by keys, on a laptop or a phone" {
  set_time_limit(120s)
  window = open_at_size()
  tab = window.tab
  means = each(Means.all)
  for row, placement in arrangement(prize_fairs.market(42), []) {
    match means {
      :dragging => drag(window, placement, row + 1)
      :clicks => place(tab, placement, row + 1)
      :keys => lay_by_keys(window, placement)
    }

    expect window.holds(css(".tag, .tries")) and tries_left(tab) == "3 tries left"
  }

  if means == :keys {
    for _ in 0..2 { tab.press("r") }
    tab.press_in("Copy result", "enter")
    expect tab.copied() is not none
  } else {
    run_trains(tab)
  }

  expect award(tab) == "Gold" and window.holds(css(".tries"))
  expect not tab.overflows_horizontally(css("html, .tries, .tag"))
}

test "every stall can be scrolled clear of the dock when that's at its tallest" {
  set_time_limit(120s)
  window = open_at_size()
  tab = window.tab
  fill(tab, 42)
  run_trains(tab)
  tab.click("Hint")
  expect tab.count(css(".result, .hint, .tries .rosette")) == 3
  for stall in 1..=5 { scroll_to_stall(window, stall) }
}

test "the calendar fits a phone" {
  tab = open_at_size().tab
  tab.click("Markets")
  expect not tab.overflows_horizontally(css("html, dialog, .dates"))
}

test "each rosette has its own initial, and its name beside it" {
  hints = each(0..=2)
  tab = open_tab("/?prize=42")
  fill(tab, 42)
  for _ in 0..hints { buy_hint(tab) }
  run_trains(tab)
  expect award(tab) == ["Gold", "Silver", "Bronze"][hints]
  expect tab.texts(css(".tries .rosette text")) == [["G", "S", "B"][hints]]
}

fn standing(tab: BrowserTab) -> Text { tab.texts(css(".standing p > *")).join(", ") }

test "once a rosette is shown there's no count of tries, and the way on is to a prize fair" {
  tab = open_tab("/?prize=42")
  fill(tab, 42, wrong: [1])
  run_trains(tab)
  fill(tab, 42)
  tab.click("Run the trains")
  expect standing(tab) == "1 try left"
  tab.click("Skip to the end")
  expect standing(tab) == "Silver, Runs and hints are free"
  expect not tab.is_visible("On to a new fair")
  tab.click("On to a new prize fair")
  expect tab.address().starts_with("/?prize=") and tries_left(tab) == "3 tries left"
}

test "runs and hints are said to be free after no rosette too" {
  tab = open_tab("/?prize=44")
  for _ in 0..3 { buy_hint(tab) }
  expect standing(tab) == "No rosette, Runs and hints are free"
}

test "a won fair still leads on to an ordinary fair" {
  tab = open_tab("/?fair=5")
  win(tab)
  tab.click("On to a new fair")
  expect tab.address().starts_with("/?fair=") and tab.address() != "/?fair=5"
}

test "the tries are as tall with a result as without one" {
  tab = open_at_size().tab
  height = tab.bounding_box(css(".tries")).height
  for _ in 0..3 { buy_hint(tab) }
  expect award(tab) == "No rosette" and tab.bounding_box(css(".tries")).height == height
}
