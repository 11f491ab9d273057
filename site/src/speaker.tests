import test_tabs { css, open_tab, wait }

test "the real speaker plays, and is interrupted, without an error" with test_tabs {
  tab = open_tab("/")

  // Asking about layout moves this test to Chromium, which has the real Web Audio.
  expect tab.bounding_box("Start").width > 0.0
  tab.click("Start")
  wait(7s)
  tab.click("Hear the key")
  tab.click("sol")
  wait(1s)
  expect tab.browser_messages() == [] and tab.count(css("[role=alert]", showing: "sound")) == 0
}
