import test_tabs { BrowserTab, css, open_tab, wait }
import ./listener { FakeSpeaker, check, open_after, take_down, write }
import ./speaker { Speaker }

with test_tabs, Speaker = FakeSpeaker {}

// Whether any note lights up in the next few seconds, in the drawing that's on the screen.
fn lights_up(tab: BrowserTab) -> Bool {
  for _ in 0..15 {
    if tab.count(css(".board .lit")) > 0 { return true }
    wait(400ms)
  }

  false
}

// Starts each sound that lights up the stage's drawing, in the example, a draft or a marking.
fn sound_the_stage(tab: BrowserTab) {
  tab.click("Practice")
  match each("example", "new tune", "draft", "marking") {
    "example" => tab.click(each("Lost middle", "Compare mistake 1"))
    "new tune" => tab.click("Start")
    "draft" => {
      tab.click("Start")
      write(tab, take_down())
      tab.click(each("Hear the tune", "Hear yours"))
    }
    else => {
      tab.click("Start")
      check(tab, take_down()[1..])
      tab.click(each("Hear the tune", "Hear yours", "Compare mistake 1"))
    }
  }
}

test "a sound from the stage lights up the stage, and no past tune" {
  tab = open_after([("26543", "25432")])
  sound_the_stage(tab)
  tab.click("Progress")
  is_on_stage = each(true, false)
  tab.click(if is_on_stage { "Practice" } else { "Tune 1" })
  expect lights_up(tab) == is_on_stage
}

test "a past tune's sound lights up that tune, and nothing else" {
  tab = open_after([("26543", "25432")])
  other = open_tab("/")
  other.click("Progress")
  tab.click("Tune 1")
  tab.click(each("Hear the tune", "Hear yours", "Compare mistake 1"))

  // Closing the tune would stop its sound, but this takes it off the screen while it plays on.
  is_erased = each(false, true)
  if is_erased {
    other.click("Start over")
    other.click("Erase")
    tab.click("Practice")
  }

  expect lights_up(tab) == not is_erased
}
