import test_tabs { BrowserTab, css, open_tab, wait }
import ../helpers {
  Silence, arrangement, award, buy_hint, fill, place, run_trains, start_of, tries_left, win,
}
import ../rules/folding { Placement }
import ../rules/prize_fairs
import ../state/speaker { Speaker }

with test_tabs, Speaker = Silence {}

// Prize fair 42 has three trains, and long words.
fn open_at_size() -> BrowserTab {
  tab = open_tab("/?prize=42")
  (width, height) = each((1280, 720), (390, 700))
  tab.resize(width, height)
  expect tab.count(css("thead time")) == 3
  tab
}

fn is_in_sight(tab: BrowserTab, target: Str) -> Bool {
  window_height = if tab.bounding_box(css("html")).width > 900.0 { 720.0 } else { 700.0 }
  tab.bounding_boxes(target).all(box => 0.0 <= box.y and box.y + box.height <= window_height)
}

fn is_clear_of_cart(tab: BrowserTab, target: Str) -> Bool {
  is_in_sight(tab, target) and not tab.bounding_box(target).overlaps(tab.bounding_box(css("#dock")))
}

fn scroll_to_stall(tab: BrowserTab, stall: Int) {
  plate = css(".number-plate", text: "{stall}")
  tab.scroll_by(css("#dock"), 0.0, tab.bounding_box(plate).y - 100.0)
  wait(1s)
  expect is_clear_of_cart(tab, plate)
}

fn drag(tab: BrowserTab, placement: Placement, stall: Int) {
  scroll_to_stall(tab, stall)
  scale = tab.bounding_box(css("#board")).width / 700.0
  middle = 20 + 60 * placement.start + 30 * placement.word.size
  tab.hover(css("#cart-{placement.word}"))
  tab.pointer_down()
  tab.point_at(css("#board"), F64(middle) * scale, F64(128 * stall - 14) * scale)
  tab.pointer_up()
}

// Stalls are filled from the top, so the focus goes to the right one.
fn lay_by_keys(tab: BrowserTab, placement: Placement) {
  tab.press_in(css("#cart-{placement.word}"), "enter")
  tab.press("enter")
  while start_of(tab, placement.word) < placement.start { tab.press("right") }
  while start_of(tab, placement.word) > placement.start { tab.press("left") }
  wait(1s)
  expect is_clear_of_cart(tab, css("#laid-{placement.word}"))
}

type Means = dragging | clicks | keys

test "a prize fair can be won by dragging, by clicks or by keys, on a laptop or a phone" {
  set_time_limit(120s)
  tab = open_at_size()
  means = each(Means.all)
  for row, placement in arrangement(prize_fairs.market(42), []) {
    match means {
      :dragging => drag(tab, placement, row + 1)
      :clicks => place(tab, placement, row + 1)
      :keys => lay_by_keys(tab, placement)
    }

    expect is_in_sight(tab, css(".tag, .tries")) and tries_left(tab) == "3 tries left"
  }

  if means == :keys {
    for _ in 0..2 { tab.press("r") }
    tab.press_in("Copy result", "enter")
    expect tab.copied() is not none
  } else {
    run_trains(tab)
  }

  expect award(tab) == "Gold" and is_in_sight(tab, css(".tries"))
  expect not tab.overflows_horizontally(css("html, .tries, .tag"))
}

test "every stall can be scrolled clear of the cart when that's at its tallest" {
  set_time_limit(120s)
  tab = open_at_size()
  fill(tab, 42)
  run_trains(tab)
  tab.click("Hint")
  expect tab.count(css(".result, .hint, .tries .rosette")) == 3
  for stall in 1..=5 { scroll_to_stall(tab, stall) }
}

test "the calendar fits a phone" {
  tab = open_at_size()
  tab.click("Markets")
  expect not tab.overflows_horizontally(css("html, dialog, .dates"))
}

test "each rosette has its own initial, and its name beside it" {
  hints = each(0..=2)
  tab = open_tab("/?prize=42")
  fill(tab, 42)
  for _ in 0..hints { buy_hint(tab) }
  run_trains(tab)
  expect award(tab) == ["Gold", "Silver", "Bronze"][hints]
  expect tab.texts(css(".tries .rosette text")) == [["G", "S", "B"][hints]]
}

fn standing(tab: BrowserTab) -> Text { tab.texts(css(".standing p > *")).join(", ") }

test "once a rosette is shown there's no count of tries, and the way on is to a prize fair" {
  tab = open_tab("/?prize=42")
  fill(tab, 42, wrong: [1])
  run_trains(tab)
  fill(tab, 42)
  tab.click("Run the trains")
  expect standing(tab) == "1 try left"
  tab.click("Skip to the end")
  expect standing(tab) == "Silver, Runs and hints are free"
  expect not tab.is_visible("On to a new fair")
  tab.click("On to a new prize fair")
  expect tab.address().starts_with("/?prize=") and tries_left(tab) == "3 tries left"
}

test "runs and hints are said to be free after no rosette too" {
  tab = open_tab("/?prize=44")
  for _ in 0..3 { buy_hint(tab) }
  expect standing(tab) == "No rosette, Runs and hints are free"
}

test "a won fair still leads on to an ordinary fair" {
  tab = open_tab("/?fair=5")
  win(tab)
  tab.click("On to a new fair")
  expect tab.address().starts_with("/?fair=") and tab.address() != "/?fair=5"
}

test "the tries are as tall with a result as without one" {
  tab = open_at_size()
  height = tab.bounding_box(css(".tries")).height
  for _ in 0..3 { buy_hint(tab) }
  expect award(tab) == "No rosette" and tab.bounding_box(css(".tries")).height == height
}
