import test_tabs { css, open_tab, wait }
import ./listener { FakeSpeaker, last_sound }
import ./speaker { Speaker }

with test_tabs, Speaker = FakeSpeaker {}

test "a bar sounds its note, and lights up for a moment" {
  tab = open_tab("/")
  tab.click("sol")
  expect last_sound() == [[67]]
  expect tab.texts(css(".bar.lit .name")) == ["sol"]
  wait(1s)
  expect tab.count(css(".bar.lit")) == 0
}
