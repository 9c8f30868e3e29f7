import test_tabs { BrowserTab, css, open_tab, wait }
import ./helpers { Silence, follow_hints, hinged, hold_key, lay }
import ./layout_helpers { Point, Pointer, awning_size, left_margin, scale, stall_pitch, top_margin }
import ./state/commands { commands }
import ./state/speaker { Speaker }

with test_tabs, Speaker = Silence {}

test "a word is laid across the rails, and slides as far as its stall allows" {
  tab = open_tab("/")
  lay(tab, "SPOON", 2)
  expect hinged(tab, "SPOON") == "OO"
  expect tab.texts(css("#laid-spoon .train-milk")) == ["O"]
  expect tab.attribute(css("#laid-spoon .train-local"), "data-width") == "2"
  expect tab.is_visible("Slide SPOON right")
  tab.click("Slide SPOON right")
  expect hinged(tab, "SPOON") == "PO"
  expect tab.texts(css("#laid-spoon .train-milk")) == ["P"]
  expect not tab.is_visible("Slide SPOON right")
}

test "a word that's replaced or taken back returns to the cart" {
  tab = open_tab("/")
  lay(tab, "SPOON", 2)
  lay(tab, "BEARD", 2)
  expect tab.is_visible("BEARD on stall 2") and not tab.is_visible("SPOON on stall 2")
  tab.click("Take back BEARD")
  expect not tab.is_visible("BEARD on stall 2")
  lay(tab, "SPOON", 2)
  expect tab.is_visible("SPOON on stall 2")
}

test "a word in the hand is put away by a second click, or by Escape" {
  tab = open_tab("/")
  tab.click("SPOON")
  expect tab.count(css(".landing")) == 3
  tab.click("SPOON")
  expect tab.count(css(".landing")) == 0
  tab.click("SPOON")
  tab.press("escape")
  expect tab.count(css(".landing")) == 0
}

test "the keys alone can lay a word, slide it, move it and take it back" {
  tab = open_tab("/")
  tab.press_in("BEARD", "enter")
  tab.press("enter")
  expect tab.is_focused(css("#laid-beard"))
  tab.press("down")
  tab.press("down")
  tab.press("up")
  expect tab.is_focused("BEARD on stall 2")
  tab.press("down")
  expect tab.is_focused("BEARD on stall 3") and hinged(tab, "BEARD") == "EA"
  tab.press("left")
  tab.press("left")
  expect hinged(tab, "BEARD") == "AR"
  tab.press("delete")
  expect tab.is_focused("BEARD") and not tab.is_visible("BEARD on stall 3")
}

test "a word can be slid to either edge of the market" {
  tab = open_tab("/?day=12")
  lay(tab, "SINGLES", 2)
  for _ in 0..9 { tab.press("left") }
  expect hinged(tab, "SINGLES") == "GLES" and not tab.is_visible("Slide SINGLES left")
  lay(tab, "STREWING", 5)
  for _ in 0..9 { tab.press("right") }
  expect hinged(tab, "STREWING") == "STRE" and not tab.is_visible("Slide STREWING right")
}

test "the sound stays off once it's been turned off" {
  tab = open_tab("/")
  expect tab.attribute("Sound", "aria-pressed") == "true"
  lay(tab, "SPOON", 2)
  expect Speaker.play.calls.size == 1
  tab.click("Sound")
  tab.reload()
  tab.click("Run the trains")
  wait(2s)
  expect tab.attribute("Sound", "aria-pressed") == "false" and Speaker.play.calls.size == 1
}

test "the help shows what becomes of PLANET" {
  tab = open_tab("/")
  tab.press("?")
  expect tab.texts(css(".examples mark")) == ["E", "NE", "LAN"]
  expect tab.texts(css(".examples strong")) == ["PLANT", "PLAT", "PET"]
  tab.click("Close")
  expect tab.count(css("dialog")) == 0
}

test "the help explains prize fairs" {
  tab = open_tab("/")
  tab.press("?")
  expect tab.is_visible("Prize fairs")
  for topic in ["three tries", "A hint uses one", "Bronze on the third", "streak"] {
    expect tab.has_text(css("dialog"), topic)
  }
}

test "the keys for a hint and for the trains wait until they make sense" {
  tab = open_tab("/?day=3")
  tab.press("r")
  expect not tab.is_visible("Skip to the end")
  tab.press("h")
  tab.press("r")
  expect tab.is_visible("Skip to the end")
  tab.press("h")
  tab.press("r")
  expect tab.count(css(".word")) == 1 and tab.is_visible("0 of 4 stalls traded all day.")
  tab.press("m")
  expect tab.is_visible("Travelling fair")
}

test "the busiest day fits a small phone and a small laptop" {
  tab = open_tab("/?day=12")
  tab.resize(each(340, 920), 640)
  follow_hints(tab)
  expect not tab.overflows_horizontally(css("html"))
  expect not tab.overflows_horizontally(css(".timetable"))
}

test "clicking at random breaks nothing" {
  set_time_limit(120s)
  tab = open_tab(each("/", "/?day=12", "/?fair=5", "/?prize=42"))
  tab.set_frame_rate(4)
  tab.run_random_steps(50)
}

test "each stall is drawn with its own awnings, and each word starts in its own column" {
  tab = open_tab("/?day=6")
  expect tab.count(css(".bay")) == 10 + 8 + 9 + 9 and tab.count(css(".bay.train-timber")) == 4
  for _ in 0..4 { tab.click("Hint") }

  // The first stall leans right and the second leans left.
  expect tab.texts(css("#laid-palace .train-local, #laid-bellow .train-local")) == ["E", "L"]
  wait(1s)
  board = tab.bounding_box(css("#board"))
  word = tab.bounding_box(css("#laid-bellow"))
  expect ((word.x - board.x) / scale(tab)).round() == left_margin + 3.0 * awning_size
  expect ((word.y - board.y) / scale(tab)).round() == top_margin + stall_pitch
}

test "each stall has its number on its left end, within the picture" {
  (address, numbers) = each(("/?day=1", "123"), ("/?day=12", "12345"), ("/?fair=5", "12345"))
  tab = open_tab(address)
  tab.resize(390, 700)
  expect tab.texts(css(".number-plate")).join("") == numbers
  frames = tab.bounding_boxes(css(".frame"))
  for row, plate in tab.bounding_boxes(css(".number-plate")) {
    expect plate.overlaps(frames[row]) and 0.0 <= plate.x < frames[row].x
  }
}

test "holding H gives one hint, and not the whole answer" {
  tab = open_tab("/?day=3")
  hold_key(tab, "h", 8)
  expect tab.texts(css(".hint")) == ["MARKET suits stall 1. See if you can find its fold."]
}

test "holding R starts the trains without skipping them" {
  tab = open_tab("/")
  hold_key(tab, "r", 1)
  expect tab.is_visible("Skip to the end")
}

test "the browser's key for Back doesn't slide a word" {
  tab = open_tab("/")
  lay(tab, "SPOON", 2)
  tab.press("alt+left")
  expect hinged(tab, "SPOON") == "OO"
}

// SPOON is on the second stall, with room to move each way, and has the focus.
fn open_with_spoon(browser: Str) -> BrowserTab {
  tab = open_tab("/?day=1", browser: browser)
  tab.click("Take back PLANET")
  lay(tab, "SPOON", 2)
  tab
}

test "a key that's held does just what one press does, apart from the arrows" {
  set_time_limit(120s)
  key = each(commands.map(command => Text(command.keys)) + ["enter", "delete", "backspace"])
  (held, pressed) = (open_with_spoon("held"), open_with_spoon("pressed"))
  if each(false, true) {
    // The word is in the hand, so the focus is on a stall.
    for tab in [held, pressed] { tab.press("enter") }
  }

  hold_key(held, key, 3)
  pressed.press(key)
  expect held.screen() == pressed.screen()
}

test "a held arrow goes on sliding a word" {
  tab = open_with_spoon("held")
  hold_key(tab, "right", 3)
  expect hinged(tab, "SPOON") == "PO"
  hold_key(tab, "left", 3)
  expect hinged(tab, "SPOON") == "ON"
}

test "a word leaves every key with Alt, Ctrl or Meta to the browser" {
  tab = open_with_spoon("tab")
  before = tab.screen()
  for modifier in ["alt", "ctrl", "meta"] {
    for key in ["left", "right", "up", "down", "enter", "space", "delete", "backspace"] {
      tab.press("{modifier}+{key}")
      expect tab.screen() == before
    }
  }
}

test "a word on the cart that rises under the pointer stays under it, wherever that is on it" {
  tab = open_tab("/")
  tag = tab.bounding_box("SPOON")
  y = tag.y + each(1.0, tag.height / 2.0, tag.height - 1.0)
  for x in [20.0, 21.0, 22.0] {
    Pointer.mouse.move(tab, Point { x: tag.x + x, y })
    wait(1s)
    expect tab.count(css(".tag:hover")) == 1
  }
}

test "Escape or Close shuts a dialog, and the focus goes back to its button" {
  (tab, button) = (open_tab("/"), each("Markets", "How to play"))
  tab.click(button)
  expect tab.texts(css("dialog h2")) == [button]
  if each(false, true) { tab.click("Close") } else { tab.press("escape") }
  expect tab.count(css("dialog")) == 0 and tab.is_focused(button)
}

test "while Markets is open, H gives no hint and ? opens no second dialog" {
  tab = open_tab("/?day=3")
  tab.click("Markets")
  for key in ["h", "?"] { tab.press(key) }
  expect tab.texts(css("dialog h2")) == ["Markets"] and tab.count(css(".word, .hint")) == 0
}
