import random
import test_tabs { BoundingBox, BrowserTab, css, open_tab, wait }
import ../helpers { Pointer, Silence, buy_hint, fill, middle, run_trains, win }
import ../state/speaker { Speaker }

with test_tabs, Speaker = Silence {}

data Viewport { tab: BrowserTab, width: F64, height: F64 }

fn open_at(address: Str, width: Int, height: Int) -> Viewport {
  tab = open_tab(address)
  tab.resize(width, height)
  Viewport { tab, width: F64(width), height: F64(height) }
}

fn Viewport.holds(self, box: BoundingBox) -> Bool {
  0.0 <= box.x and box.x + box.width <= @width and 0.0 <= box.y and box.y + box.height <= @height
}

fn Viewport.frame(self, row: Int) -> BoundingBox { @tab.bounding_boxes(css(".frame"))[row] }

// Whether a stall and its readings are in the window, and clear of the cart.
fn Viewport.shows(self, row: Int) -> Bool {
  var boxes: List<BoundingBox> = [@frame(row)]
  if @tab.is_visible(css(".word.stall-{row}")) {
    entries = css(":nth-child({row + 1} of .entries-below, tbody tr) .entry")
    boxes.extend(@tab.bounding_boxes(entries))
  }

  dock = @tab.bounding_box(css("#dock"))
  boxes.all(box => @holds(box) and not box.overlaps(dock))
}

fn Viewport.scroll(self, pixels: F64) {
  @tab.scroll_by(css("#board"), 0.0, pixels)
  wait(1s)
}

// Any two neighboring stalls can be seen together, a word can be dragged from the cart to the first
// and the last, and every button can be reached. This leaves the words as they were.
fn Viewport.expect_playable(self) {
  for row in 0..4 {
    @scroll(@frame(row).y - 4.0)
    expect @shows(row) and @shows(row + 1)
  }

  for (row, tag) in [(0, css(".cart li:last-child .tag")), (4, css(".cart li:first-child .tag"))] {
    @scroll(@frame(row).y - 4.0)
    @scroll(min(@tab.bounding_box(tag).y - 4.0, 0.0))
    expect @shows(row) and @holds(@tab.bounding_box(tag))
    Pointer.finger.press(@tab, middle(@tab.bounding_box(tag)))
    Pointer.finger.move(@tab, middle(@frame(row)))
    expect @shows(row) and @tab.is_visible("{@tab.texts(tag)[0]} on stall {row + 1}")
    @tab.press("escape")
    @tab.finger_up()
  }

  // Hovering fails if a button is covered, or can't be scrolled to.
  for label in @tab.texts(css(".masthead button, #dock button:not(.tag)")) {
    @tab.hover(label)
    expect @holds(@tab.bounding_box(label))
  }

  expect not @tab.overflows_horizontally(css("html, #dock"))
}

test "on a phone that's held sideways, a prize fair can be seen and played at every stage" {
  set_time_limit(120s)
  (width, height) = each((844, 340), (667, 331))
  window = open_at("/?prize=20270109", width, height)
  expect window.shows(0)
  window.expect_playable()
  fill(window.tab, 20270109, wrong: [5])
  run_trains(window.tab)
  window.expect_playable()
  buy_hint(window.tab)
  window.expect_playable()
  fill(window.tab, 20270109)
  run_trains(window.tab)
  expect window.tab.is_visible("Bronze")
  window.expect_playable()
}

test "on a phone that's held sideways, the busiest day can be seen and played" {
  set_time_limit(120s)
  (width, height) = each((844, 340), (667, 331))
  window = open_at("/?day=12", width, height)
  expect window.shows(0)
  window.expect_playable()
  win(window.tab)
  window.expect_playable()
}

test "the market can be seen and played in any window from 667 by 331, with the cart at its tallest" {
  set_time_limit(120s)
  band = each(0..4)
  var rng = random.new(band)
  tab = open_tab("/?prize=42")
  fill(tab, 42)
  run_trains(tab)
  tab.click("Hint")

  // Each band of heights is tried at the widths where the layout changes, and at two others.
  lowest = [331, 465, 600, 735][band]
  for width in [667, 899, 900, 667 + rng.below(233), 900 + rng.below(500)] {
    height = lowest + if width is 667 | 899 | 900 { 0 } else { rng.below(135) }
    tab.resize(width, height)
    Viewport { tab, width: F64(width), height: F64(height) }.expect_playable()
  }
}
