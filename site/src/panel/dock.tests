import test_tabs { BrowserTab, css }
import ../helpers { Silence }
import ../layout_helpers { open_at }
import ../state/speaker { Speaker }

with test_tabs, Speaker = Silence {}

fn is_above(tab: BrowserTab, upper: Str, lower: Str) -> Bool {
  box = tab.bounding_box(css(upper))
  box.y + box.height <= tab.bounding_box(css(lower)).y
}

test "the dock is beside the market in a wide or a sideways window, and otherwise below it" {
  tab = open_at("/?day=5", 1280, 720).tab
  tab.click("Hint")
  for (width, height, is_beside) in [
    (899, 599, true),
    (590, 560, true),
    (899, 600, false),
    (560, 590, false),
    (900, 599, true),
  ] {
    tab.resize(width, height)
    (dock, board) = (tab.bounding_box(css("#dock")), tab.bounding_box(css("#board")))
    is_at_foot = dock.x == board.x and dock.y + dock.height == F64(height)
    expect (dock.x + dock.width <= board.x) == is_beside and is_at_foot == not is_beside
    expect tab.is_visible(css("td .reading")) == (width >= 900)
  }
}

test "while the trains run, the cart makes way on an upright phone, but not on a sideways one" {
  (width, height, is_upright) = each((390, 700, true), (844, 340, false))
  tab = open_at("/?day=5", width, height).tab
  for button in ["Hint", "Run the trains"] { tab.click(button) }
  expect tab.is_visible(css(".tag")) == not is_upright
  expect tab.is_visible("Drag a word onto a stall, then slide it.") == not is_upright
  expect is_above(tab, ".result", ".buttons") == is_upright
  expect is_above(tab, ".buttons", ".result") == not is_upright
}
