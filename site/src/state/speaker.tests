import test_tabs { open_tab, wait }

// The other tests have a silent speaker.
test "a train can run with the browser's real audio" with test_tabs {
  tab = open_tab("/")
  tab.set_frame_rate(10)
  tab.click("Run the trains")
  wait(2s)
  tab.click("Skip to the end")
  expect tab.is_visible("3 of 9 coins")
}
