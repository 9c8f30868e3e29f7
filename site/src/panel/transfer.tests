import test_tabs { BrowserTab, css, open_tab, wait }
import ../helpers { Silence, choose_file, hold_key }
import ../layout_helpers { open_at }
import ../state/speaker { Speaker }

with test_tabs, Speaker = Silence {}

fn tab_to(tab: BrowserTab, button: Str) {
  for _ in 0..60 {
    if tab.is_focused(button) { return }
    tab.press("tab")
  }

  panic("the focus never reached {button}")
}

test "both buttons work by clicks or by keys on a laptop or a phone, and the message is in sight" {
  set_time_limit(120s)
  (width, height) = each((1280, 720), (390, 700))
  window = open_at("/?day=3", width, height)
  tab = window.tab
  tab.press("h")
  if each(false, true) {
    for button in ["Markets", "Save progress", "Load progress"] { tab.click(button) }
  } else {
    tab.press("m")
    for button in ["Save progress", "Load progress"] {
      tab_to(tab, button)
      tab.press("enter")
    }
  }

  [file] = tab.downloads() else panic("there isn't just one file")
  choose_file(tab, file.body)
  wait(1s)
  expect tab.is_visible("Loaded 1 market.")
  (message, buttons) = (css(".toasts [data-kind]"), css(".transfer button"))
  expect window.holds(message) and window.holds(buttons)
  expect not tab.bounding_boxes(buttons).any(box => box.overlaps(tab.bounding_box(message)))
  expect not tab.overflows_horizontally(css("html, dialog"))
}

test "a double click or a held key saves one file" {
  tab = open_tab("/")
  tab.click("Markets")
  tab.double_click("Save progress")
  for key in ["enter", "space"] { hold_key(tab, key, 3) }
  expect tab.downloads().size == 3
}

test "How to play names both buttons" {
  tab = open_tab("/")
  tab.click("How to play")
  for button in ["Save progress", "Load progress"] { expect tab.has_text(css("dialog"), button) }
}
