import test_tabs { css, open_blank_tab }
import ./listener { FakeSpeaker }
import ./speaker { Speaker }

with test_tabs, Speaker = FakeSpeaker {}

test "the first tap on Start starts a tune, on a phone that's shorter than the stage" {
  tab = open_blank_tab()
  tab.add_touch_screen()
  tab.resize(360, 740)
  tab.visit("/")
  stage = tab.bounding_box(css(".stage"))
  expect stage.y + stage.height > 740.0
  tab.tap("Start")
  expect tab.is_visible("Here's the key")
}
