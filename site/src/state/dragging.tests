import random
import test_tabs { BrowserTab, becomes_true, css, open_blank_tab, open_tab, wait }
import ../helpers {
  Silence, award, fill, hinged, laid_names, lay, readings, run_trains, start_of, tries_left,
}
import ../layout_helpers { Point, Pointer, awning_at, awning_size, middle, scale }
import ./speaker { Speaker }

with test_tabs, Speaker = Silence {}

fn point_at_awning(tab: BrowserTab, stall: Int, column: Int) {
  Pointer.mouse.move(tab, awning_at(tab, stall, column))
}

// BEARD is on the third stall, in the columns 4 to 8, and the pointer is holding its A.
fn holding_beard() -> BrowserTab {
  tab = open_tab("/")
  tab.resize(1280, 800)
  lay(tab, "SPOON", 2)
  lay(tab, "BEARD", 3)
  wait(1s)
  point_at_awning(tab, 3, 6)
  tab.pointer_down()
  tab
}

test "a word is dragged from the cart to just the place where it's dropped" {
  tab = open_tab("/")
  tab.resize(1280, 800)
  tab.hover("SPOON")
  tab.pointer_down()
  tab.point_at(css("h1"), 5.0, 5.0)
  expect tab.texts(css(".loose")) == ["SPOON"]
  point_at_awning(tab, 2, 6)
  tab.pointer_up()
  expect tab.is_visible("SPOON on stall 2") and hinged(tab, "SPOON") == "PO"
  expect tab.count(css(".loose, .landing")) == 0
}

test "the readings follow a drag, which stops before the word would leave the rails" {
  tab = holding_beard()
  point_at_awning(tab, 3, 5)
  expect readings(tab).has("BED")
  point_at_awning(tab, 3, 10)
  tab.pointer_up()
  expect hinged(tab, "BEARD") == "BE" and tab.count(css(".landing")) == 0
}

test "a word that's passed over stays on its stall, and one that's dropped on doesn't" {
  tab = holding_beard()
  point_at_awning(tab, 2, 5)
  expect not tab.is_visible("SPOON on stall 2")
  point_at_awning(tab, 3, 6)
  expect tab.is_visible("SPOON on stall 2")
  point_at_awning(tab, 2, 5)
  tab.pointer_up()
  expect tab.is_visible("BEARD on stall 2") and tab.is_visible(css("#cart-spoon:not(.is-laid)"))
}

test "a word that's dropped off the market goes back to the cart" {
  tab = holding_beard()
  tab.point_at(css("#dock"), 5.0, 5.0)
  tab.pointer_up()
  expect not tab.is_visible("BEARD on stall 3") and tab.is_visible("SPOON on stall 2")
}

test "Escape calls a drag off, even if the pointer then goes on moving" {
  tab = holding_beard()
  point_at_awning(tab, 2, 5)
  tab.press("escape")
  point_at_awning(tab, 2, 6)
  tab.pointer_up()
  expect tab.is_visible("SPOON on stall 2") and tab.is_visible("BEARD on stall 3")
  expect hinged(tab, "BEARD") == "EA"
}

test "a click after a drag is still a click" {
  tab = holding_beard()
  point_at_awning(tab, 3, 5)
  tab.pointer_up()
  tab.click("BEARD on stall 3")
  expect tab.is_visible("Lay BEARD on stall 2")
}

test "a finger can slide a word on a phone" {
  tab = open_blank_tab()
  tab.add_touch_screen()
  tab.resize(390, 800)
  tab.visit("/")
  tab.tap("BEARD")
  tab.tap("Lay BEARD on stall 3")
  wait(1s)
  Pointer.finger.press(tab, awning_at(tab, 3, 6))
  Pointer.finger.move(tab, awning_at(tab, 3, 5))
  tab.finger_up()
  expect hinged(tab, "BEARD") == "AR"
}

test "a drag ends even if its word is deleted on the way" {
  tab = holding_beard()
  point_at_awning(tab, 3, 5)
  tab.press("delete")
  point_at_awning(tab, 3, 1)
  tab.pointer_up()
  point_at_awning(tab, 2, 5)
  point_at_awning(tab, 2, 4)
  expect tab.count(css("#laid-beard, .loose")) == 0 and hinged(tab, "SPOON") == "OO"
}

test "on a phone, a word that's dropped on the dock doesn't land on the stall behind it" {
  tab = open_tab("/?day=12")
  tab.resize(390, 640)
  lay(tab, "SINGLES", 1)
  wait(1s)
  point_at_awning(tab, 1, 5)
  tab.pointer_down()
  tab.scroll_by(css("html"), 0, -600)
  point_at_awning(tab, 5, 5)
  expect awning_at(tab, 5, 5).y > tab.bounding_box(css("#dock")).y
  tab.pointer_up()
  expect tab.count(css(".word")) == 0
}

test "a word can't be taken hold of under a train, even to be moved once it's gone" {
  tab = holding_beard()
  tab.pointer_up()
  tab.click("Run the trains")
  point_at_awning(tab, 3, 6)
  tab.pointer_down()
  tab.point_at(css("h1"), 5.0, 5.0)
  expect tab.count(css(".loose")) == 0
  tab.set_frame_rate(10)
  expect becomes_true(20s, () => tab.is_visible("Run the trains"))
  point_at_awning(tab, 2, 5)
  tab.pointer_up()
  expect tab.is_visible("SPOON on stall 2") and hinged(tab, "BEARD") == "EA"
}

test "starting the trains calls a drag off" {
  tab = holding_beard()
  point_at_awning(tab, 2, 5)
  tab.focus("Run the trains")
  tab.press("enter")
  expect tab.is_visible("Skip to the end")
  expect tab.is_visible("SPOON on stall 2") and tab.is_visible("BEARD on stall 3")
}

test "going Back in the middle of a drag carries nothing into the other market" {
  tab = open_tab("/?day=2")
  tab.resize(1280, 800)
  tab.click("Markets")
  tab.click("Day 1: Opening day, 0 of 3 stars")
  tab.hover("SPOON")
  tab.pointer_down()
  tab.point_at(css("h1"), 5.0, 5.0)
  expect tab.texts(css(".loose")) == ["SPOON"]
  tab.back()
  expect tab.count(css(".loose")) == 0
  point_at_awning(tab, 2, 5)
  tab.pointer_up()
  expect tab.texts(css(".tag")) == ["CASTLE", "FLOUR", "GAMBLE", "PETAL"]
  expect tab.count(css(".word")) == 0
}

type Interruption = escape | dialog | trains | reload | back

test "a drag that's cut short leaves the market as it was, wherever it has been" {
  set_time_limit(120s)
  tab = open_tab("/?day=2")
  tab.click("Markets")
  tab.click("Day 1: Opening day, 0 of 3 stars")
  lay(tab, "SPOON", 2)
  lay(tab, "BEARD", 3)
  wait(1s)
  before = readings(tab)
  point_at_awning(tab, 3, 6)
  tab.pointer_down()

  // Stall 0 is off the market.
  for stall in [2, each(0..=3)] { point_at_awning(tab, stall, 5) }
  match each(Interruption.all) {
    :escape => tab.press("escape")
    :dialog => tab.press("m")
    :trains => tab.press("r")
    :reload => tab.reload()
    :back => {
      tab.back()
      tab.forward()
    }
  }

  tab.pointer_up()
  expect readings(tab) == before
  tab.reload()
  expect readings(tab) == before
}

test "a word that's being passed over is still there after a reload" {
  tab = holding_beard()
  point_at_awning(tab, 2, 5)
  tab.reload()
  expect tab.is_visible("SPOON on stall 2") and tab.is_visible("BEARD on stall 3")
}

test "Clear can still be undone after a drag that lays nothing" {
  tab = open_tab("/")
  tab.click("Clear")
  tab.hover("SPOON")
  tab.pointer_down()
  tab.point_at(css("h1"), 5.0, 5.0)
  tab.pointer_up()
  tab.click("Undo")
  expect tab.is_visible("PLANET on stall 1")
}

test "a drag doesn't undo a move that's made while a finger is on the word" {
  tab = open_blank_tab()
  tab.add_touch_screen()
  tab.visit("/")
  lay(tab, "SPOON", 2)
  lay(tab, "BEARD", 3)
  wait(1s)
  Pointer.finger.press(tab, awning_at(tab, 3, 6))
  tab.click("Slide SPOON right")
  Pointer.finger.move(tab, awning_at(tab, 3, 5))
  tab.finger_up()
  expect hinged(tab, "SPOON") == "PO" and hinged(tab, "BEARD") == "AR"
}

// Takes hold of a word and moves it by `columns`, with a pause for `meanwhile` on the way. The
// market mustn't move.
fn begin_slide(tab: BrowserTab, pointer: Pointer, word: Str, columns: Int, meanwhile: fn()) {
  wait(1s)
  (board, from) = (tab.bounding_box(css("#board")), middle(tab.bounding_box(css("#laid-{word}"))))
  distance = F64(columns) * awning_size * scale(tab)
  pointer.press(tab, from)
  pointer.move(tab, Point { ..from, x: from.x + 0.7 * distance })
  expect tab.bounding_box(css("#board")) == board
  meanwhile()
  expect tab.bounding_box(css("#board")) == board
  pointer.move(tab, Point { ..from, x: from.x + distance })
  expect tab.bounding_box(css("#board")) == board
}

test "after a run at a prize fair, a word that's dragged sideways slides on its own stall" {
  set_time_limit(120s)
  (pointer, width, height) = each(
    (Pointer.finger, 390, 700),
    (Pointer.finger, 360, 640),
    (Pointer.finger, 390, 844),
    (Pointer.mouse, 1024, 768),
  )
  tab = open_tab("/?prize=20270109")
  tab.resize(width, height)
  fill(tab, 20270109)
  tab.click("Slide SPARERS right")
  run_trains(tab)
  before = readings(tab)
  tab.scroll_by(css("#dock"), 0.0, 2000.0)
  begin_slide(tab, pointer, "sparers", -1, () => {})
  pointer.release(tab)
  expect laid_names(tab) == ["FLAVOUR", "BATTLED", "SALUTING", "BUSKING", "SPARERS"]
  expect readings(tab) == before[..8] + ["SPARES", "SPA"] and tries_left(tab) == "2 tries left"
  run_trains(tab)
  expect award(tab) == "Silver"
}

test "after a run on an ordinary day, a drag lands where it was aimed, or is called off" {
  set_time_limit(120s)
  tab = open_tab("/?day=5")
  tab.resize(1024, 768)
  words: List<Text> = ["BOBCAT", "SUNLIGHT", "CHARIOT", "MEADOW", "BEDROOM"]
  for row, word in words { lay(tab, word, row + 1) }
  run_trains(tab)
  begin_slide(tab, :mouse, "meadow", 1, () => {})
  tab.pointer_up()
  expect laid_names(tab) == words and readings(tab)[6..8] == ["MEOW", "MOW"]

  run_trains(tab)
  second = middle(tab.bounding_boxes(css(".frame"))[1])
  Pointer.mouse.press(tab, middle(tab.bounding_box("HAMSTER")))
  for dx in [-40.0, 0.0] {
    Pointer.mouse.move(tab, Point { ..second, x: second.x + dx })
  }

  tab.pointer_up()
  expect laid_names(tab) == ["BOBCAT", "HAMSTER", "CHARIOT", "MEADOW", "BEDROOM"]

  run_trains(tab)
  before = readings(tab)
  begin_slide(tab, :mouse, "meadow", -1, () => {})
  expect readings(tab) != before
  tab.press("escape")
  tab.pointer_up()
  expect readings(tab) == before
}

// What can change the dock.
type Deed = run | win | hint | slide | nothing

// This is done by keys, so it needs no pointer, and the top stall's word stands in for any other.
fn carry_out(tab: BrowserTab, deed: Deed) {
  match deed {
    :run => for _ in 0..2 { tab.press("r") }
    :win => {
      while not tab.is_visible("Every stall is ready for the trains.") { carry_out(tab, :hint) }
      carry_out(tab, :run)
    }
    :hint => {
      tab.press("h")
      if tab.is_visible("Use a try") { tab.press_in("Use a try", "enter") }
    }
    :slide => {
      top = css(".word.stall-0")
      is_at_left = tab.attribute(top, "aria-valuenow") == tab.attribute(top, "aria-valuemin")
      tab.press_in(top, if is_at_left { "right" } else { "left" })
    }
    :nothing => {}
  }
}

const windows = [
  (320, 568), (390, 700), (667, 331), (768, 1024), (960, 1000), (1024, 768), (1280, 720),
]

test "the market stays still while a word is held, whatever came before or goes on in another tab" {
  set_time_limit(120s)
  (i, prize) = (each(0..windows.size), 20270109)
  var rng = random.new(i)
  (tab, other) = (open_tab("/?prize={prize}"), open_tab("/?prize={prize}"))
  tab.resize(windows[i].0, windows[i].1)
  fill(other, prize, wrong: [4])
  var deeds = Deed.all[..] + Deed.all
  rng.shuffle(edit deeds)
  for deed in deeds {
    carry_out(tab, deed)

    // The last stall is in sight at the foot of the page, where a shorter page would scroll.
    tab.scroll_by(css("#board"), 0.0, 2000.0)
    (before, pointer) = (laid_names(tab), Pointer.all[rng.below(2)])
    word = before[4].lower_ascii()
    start = start_of(tab, word)
    step = if tab.is_visible("Slide {before[4]} left") { -1 } else { 1 }
    elsewhere = [Deed.nothing, :slide, :run][rng.below(3)]
    begin_slide(tab, pointer, word, step, () => carry_out(other, elsewhere))
    others = readings(tab)[..8]
    pointer.release(tab)
    expect laid_names(tab) == before and readings(tab)[..8] == others
    expect start_of(tab, word) == start + step
  }
}

test "a result stays as it was while a word is dragged, and goes when that's dropped" {
  tab = open_tab("/")
  run_trains(tab)
  shown = tab.texts(css(".result > *"))
  expect shown.has("3 of 9 coins")
  begin_slide(tab, :mouse, "planet", 1, () => {})
  expect readings(tab) != ["PLANT", "PLAT"] and tab.texts(css(".result > *")) == shown
  tab.pointer_up()
  expect tab.count(css(".result")) == 0
}
