import test_tabs { browser_only, open_tab, wait }

test "the real speaker plays, and is interrupted, without an error" with test_tabs {
  browser_only()
  tab = open_tab("/")
  tab.click("Hear the key")
  wait(1s)
  tab.click("sol")
  wait(1s)
  expect tab.browser_messages() == []
}
