// A click or a tap never moves the stage.
import random
import test_tabs { css, open_blank_tab, open_tab, wait }
import ./listener { FakeSpeaker }
import ./speaker { Speaker }

with test_tabs, Speaker = FakeSpeaker {}

test "the first tap on Start starts a tune, on a phone that's shorter than the stage" {
  tab = open_blank_tab()
  tab.add_touch_screen()
  tab.resize(360, 740)
  tab.visit("/")
  stage = tab.bounding_box(css(".stage"))
  expect stage.y + stage.height > 740.0
  tab.tap("Start")
  expect tab.is_visible("Here's the key")
}

const controls = ["Start", "Hear the tune", "Hear the key", "Blank", "Undo", "Check", "Next tune"]

test "no press moves the stage, in any window and however far it's scrolled" {
  set_time_limit(120s)
  var rng = random.new(1)
  tab = open_tab("/")
  for _ in 0..25 {
    // Taking the focus is what could scroll, so the stage mustn't have it already.
    tab.focus("Settings")
    tab.resize(rng.between(340, 1400), rng.between(400, 900))
    tab.scroll_by(css(".stage"), 0.0, F64(rng.between(-300, 300)))
    wait(15s)

    bar = css(".bar:nth-child({rng.between(1, 8)})")
    shown = controls.filter(label => tab.is_visible(label) and tab.is_enabled(label))
    tab.point_at(if rng.chance(0.5) { bar } else { shown[rng.below(shown.size)] }, 10.0, 10.0)
    stage = tab.bounding_box(css(".stage"))
    tab.pointer_down()
    expect tab.bounding_box(css(".stage")) == stage
    tab.pointer_up()
  }
}
