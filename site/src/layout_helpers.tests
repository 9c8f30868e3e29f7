// Where things are in the window, and how to aim at them.
import test_tabs { BoundingBox, BrowserTab, css, open_tab }

// The tests' own measurements of the picture, in its units. They aren't taken from
// scene/geometry.stet, since a slip there would then move the tests' aim too.
const picture_width = 700.0
pub const awning_size = 60.0

// From the picture's edges to its first column and its first stall.
pub const left_margin = 20.0
pub const top_margin = 84.0

// From the top of one stall to the top of the next.
pub const stall_pitch = 128.0

// A point in the window, which stays where it is even if the page moves under it.
pub data Point { x: F64, y: F64 }

pub fn middle(box: BoundingBox) -> Point {
  Point { x: box.x + box.width / 2.0, y: box.y + box.height / 2.0 }
}

// How many of the window's pixels one of the picture's units takes.
pub fn scale(tab: BrowserTab) -> F64 { tab.bounding_box(css("#board")).width / picture_width }

// The middle of `count` awnings in a row, from `column` on. Stalls are counted from 1.
pub fn awning_at(tab: BrowserTab, stall: Int, column: Int, count: Int = 1) -> Point {
  board = tab.bounding_box(css("#board"))
  x = left_margin + awning_size * (F64(column) + F64(count) / 2.0)
  y = top_margin + stall_pitch * F64(stall - 1) + awning_size / 2.0
  Point { x: board.x + x * scale(tab), y: board.y + y * scale(tab) }
}

pub type Pointer = mouse | finger

pub fn Pointer.press(self, tab: BrowserTab, at: Point) {
  page = tab.bounding_box(css("html"))
  if self == :finger {
    return tab.finger_down(css("html"), at.x - page.x, at.y - page.y)
  }

  tab.point_at(css("html"), at.x - page.x, at.y - page.y)
  tab.pointer_down()
}

pub fn Pointer.move(self, tab: BrowserTab, to: Point) {
  page = tab.bounding_box(css("html"))
  if self == :finger {
    return tab.finger_move(css("html"), to.x - page.x, to.y - page.y)
  }

  tab.point_at(css("html"), to.x - page.x, to.y - page.y)
}

pub fn Pointer.release(self, tab: BrowserTab) {
  if self == :finger { tab.finger_up() } else { tab.pointer_up() }
}

// A tab, with the size of its window.
pub data Viewport { tab: BrowserTab, width: F64, height: F64 }

pub fn resized(tab: BrowserTab, width: Int, height: Int) -> Viewport {
  tab.resize(width, height)
  Viewport { tab, width: F64(width), height: F64(height) }
}

pub fn open_at(address: Str, width: Int, height: Int) -> Viewport {
  resized(open_tab(address), width, height)
}

// Whether all that matches the target is wholly in the window.
pub fn Viewport.holds(self, target: Str) -> Bool {
  boxes = @tab.bounding_boxes(target)
  not boxes.is_empty() and boxes.all(box => {
    0.0 <= box.x and box.x + box.width <= @width and 0.0 <= box.y and box.y + box.height <= @height
  })
}

// The same, and the dock is over none of it.
pub fn Viewport.shows(self, target: Str) -> Bool {
  dock = @tab.bounding_box(css("#dock"))
  @holds(target) and not @tab.bounding_boxes(target).any(box => box.overlaps(dock))
}
