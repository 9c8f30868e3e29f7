import random
import test_tabs { BrowserTab, css, open_tab, wait }
import ../helpers { Silence, buy_hint, fill, run_trains, win }
import ../layout_helpers { Pointer, Viewport, middle, open_at, resized }
import ../state/speaker { Speaker }

with test_tabs, Speaker = Silence {}

fn frame(row: Int) -> Text { css(":nth-child({row + 1} of .frame)") }

// Whether a stall and its readings are in the window, and clear of the dock.
fn shows_stall(window: Viewport, row: Int) -> Bool {
  entries = css(":nth-child({row + 1} of .entries-below, tbody tr) .entry")
  is_bare = not window.tab.is_visible(css(".word.stall-{row}"))
  window.shows(frame(row)) and (is_bare or window.shows(entries))
}

fn scroll(tab: BrowserTab, pixels: F64) {
  tab.scroll_by(css("#board"), 0.0, pixels)
  wait(1s)
}

// Any two neighboring stalls can be seen together, a word can be dragged from the cart to the first
// and the last, and every button can be reached. This leaves the words as they were.
fn expect_playable(window: Viewport) {
  tab = window.tab
  for row in 0..4 {
    scroll(tab, tab.bounding_box(frame(row)).y - 4.0)
    expect shows_stall(window, row) and shows_stall(window, row + 1)
  }

  for (row, tag) in [(0, css(".cart li:last-child .tag")), (4, css(".cart li:first-child .tag"))] {
    scroll(tab, tab.bounding_box(frame(row)).y - 4.0)
    scroll(tab, min(tab.bounding_box(tag).y - 4.0, 0.0))
    expect shows_stall(window, row) and window.holds(tag)
    Pointer.finger.press(tab, middle(tab.bounding_box(tag)))
    Pointer.finger.move(tab, middle(tab.bounding_box(frame(row))))
    expect shows_stall(window, row) and tab.is_visible("{tab.texts(tag)[0]} on stall {row + 1}")
    tab.press("escape")
    tab.finger_up()
  }

  // Hovering fails if a button is covered, or can't be scrolled to.
  for label in tab.texts(css(".masthead button, #dock button:not(.tag)")) {
    tab.hover(label)
    expect window.holds(label)
  }

  expect not tab.overflows_horizontally(css("html, #dock"))
}

test "on a phone that's held sideways, a prize fair can be seen and played at every stage" {
  set_time_limit(120s)
  (width, height) = each((844, 340), (667, 331))
  window = open_at("/?prize=20270109", width, height)
  expect shows_stall(window, 0)
  expect_playable(window)
  fill(window.tab, 20270109, wrong: [5])
  run_trains(window.tab)
  expect_playable(window)
  buy_hint(window.tab)
  expect_playable(window)
  fill(window.tab, 20270109)
  run_trains(window.tab)
  expect window.tab.is_visible("Bronze")
  expect_playable(window)
}

test "on a phone that's held sideways, the busiest day can be seen and played" {
  set_time_limit(120s)
  (width, height) = each((844, 340), (667, 331))
  window = open_at("/?day=12", width, height)
  expect shows_stall(window, 0)
  expect_playable(window)
  win(window.tab)
  expect_playable(window)
}

test "the market can be seen and played in any window from 667 by 331, with the dock at its tallest" {
  set_time_limit(120s)
  band = each(0..4)
  var rng = random.new(band)
  tab = open_tab("/?prize=42")
  fill(tab, 42)
  run_trains(tab)
  tab.click("Hint")

  // Each band of heights is tried at the widths where the layout changes, and at two others.
  lowest = [331, 465, 600, 735][band]
  for width in [667, 899, 900, 667 + rng.below(233), 900 + rng.below(500)] {
    height = lowest + if width is 667 | 899 | 900 { 0 } else { rng.below(135) }
    expect_playable(resized(tab, width, height))
  }
}
