import test_tabs { BrowserTab, css, open_tab, wait }
import ../helpers { Silence, choose_file, hold_key }
import ../state/speaker { Speaker }

with test_tabs, Speaker = Silence {}

fn tab_to(tab: BrowserTab, button: Str) {
  for _ in 0..60 {
    if tab.is_focused(button) { return }
    tab.press("tab")
  }

  panic("the focus never reached {button}")
}

test "both buttons work by clicks or by keys on a laptop or a phone, and the message is in sight" {
  set_time_limit(120s)
  (width, height) = each((1280, 720), (390, 700))
  tab = open_tab("/?day=3")
  tab.resize(width, height)
  tab.press("h")
  if each(false, true) {
    for button in ["Markets", "Save progress", "Load progress"] { tab.click(button) }
  } else {
    tab.press("m")
    for button in ["Save progress", "Load progress"] {
      tab_to(tab, button)
      tab.press("enter")
    }
  }

  [file] = tab.downloads() else panic("there isn't just one file")
  choose_file(tab, file.body)
  wait(1s)
  expect tab.is_visible("Loaded 1 market.")
  message = tab.bounding_box(css(".toasts [data-kind]"))
  buttons = tab.bounding_boxes(css(".transfer button"))
  for box in buttons + [message] {
    expect 0.0 <= box.x and box.x + box.width <= F64(width)
    expect 0.0 <= box.y and box.y + box.height <= F64(height)
  }

  expect not buttons.any(box => box.overlaps(message))
  expect not tab.overflows_horizontally(css("html, dialog"))
}

test "a double click or a held key saves one file" {
  tab = open_tab("/")
  tab.click("Markets")
  tab.double_click("Save progress")
  for key in ["enter", "space"] { hold_key(tab, key, 3) }
  expect tab.downloads().size == 3
}

test "How to play names both buttons" {
  tab = open_tab("/")
  tab.click("How to play")
  for button in ["Save progress", "Load progress"] { expect tab.has_text(css("dialog"), button) }
}
