// What lights up to a sound, and the lock on a listen.
import test_tabs { BrowserTab, css, open_tab, wait }
import ./listener {
  FakeSpeaker, check, four_answers, last_sound, open_after, start, take_down, write,
}
import ./speaker { Speaker }

with test_tabs, Speaker = FakeSpeaker {}

// Whether any note lights up in the next few seconds, in the drawing that's on the screen.
fn lights_up(tab: BrowserTab) -> Bool {
  for _ in 0..15 {
    if tab.count(css(".board .lit")) > 0 { return true }
    wait(400ms)
  }

  false
}

// Starts each sound that lights up the stage's drawing, in the example, a draft or a marking.
fn sound_the_stage(tab: BrowserTab) {
  tab.click("Practice")
  match each("example", "new tune", "draft", "marking") {
    "example" => tab.click(each("Lost middle", "Compare mistake 1"))
    "new tune" => tab.click("Start")
    "draft" => {
      write(tab, start(tab))
      tab.click(each("Hear the tune", "Hear yours"))
    }
    else => {
      check(tab, start(tab)[1..])
      tab.click(each("Hear the tune", "Hear yours", "Compare mistake 1"))
    }
  }
}

test "a sound from the stage lights up the stage, and no past tune" {
  tab = open_after([("26543", "25432")])
  sound_the_stage(tab)
  tab.click("Progress")
  is_on_stage = each(true, false)
  tab.click(if is_on_stage { "Practice" } else { "Tune 1" })
  expect lights_up(tab) == is_on_stage
}

test "a past tune's sound lights up that tune, and nothing else" {
  tab = open_after([("26543", "25432")])
  other = open_tab("/")
  other.click("Progress")
  tab.click("Tune 1")
  tab.click(each("Hear the tune", "Hear yours", "Compare mistake 1"))

  // Closing the tune would stop its sound, but this takes it off the screen while it plays on.
  is_erased = each(false, true)
  if is_erased {
    other.click("Start over")
    other.click("Erase")
    tab.click("Practice")
  }

  expect lights_up(tab) == not is_erased
}

test "a past tune is locked during a listen, and closing it stops only its own sound" {
  tab = open_tab("/")
  _ = start(tab)
  check(tab, [0])
  tab.click("Next tune")
  (new_tune, hushes) = (last_sound(), Speaker.hush.calls.size)
  tab.click("Progress")
  tab.click("Tune 1")
  compares = List.filled_by(tab.count(css(".findings li")), i => "Compare mistake {i + 1}")
  buttons = compares + ["Hear the tune", "Hear yours"]
  is_all_locked = buttons.all(button => tab.is_disabled(button))
  tab.click("Done")
  tab.click("Practice")
  wait(10s)
  expect last_sound() == new_tune and Speaker.hush.calls.size == hushes
  expect is_all_locked and not compares.is_empty()
  expect tab.is_visible("Your turn") and tab.texts(css(".facts"))[0].ends_with("1 listen")

  tab.click("Progress")
  tab.click("Tune 1")
  expect buttons.all(button => tab.is_enabled(button))
  tab.click("Hear the tune")
  expect last_sound().size == 4
  tab.click("Done")
  expect last_sound() == []
}

// Starts a first listen or a second one, for someone who has a past tune, and goes part of the way
// into it. Gives the time that's left until its last note begins.
fn begin_listen(tab: BrowserTab) -> Duration {
  tab.click("Practice")
  tab.click("Start")
  if each(true, false) { return 3500ms + 3 * 620ms }
  write(tab, take_down()[..2])
  tab.click("Hear the tune")
  wait(1s)
  3 * 620ms - 1s
}

const places: List<List<Text>> = [
  ["Practice"],
  ["Progress"],
  ["Progress", "Tune 1"],
  ["Settings"],
  ["How it works"],
]

// The keyboard reaches every button, even one that's locked or is added later.
test "whatever is pressed, a listen sounds to its last note, and the bars are locked until then" {
  set_time_limit(120s)
  tab = open_after([("26543", "25432")])
  time_left = begin_listen(tab)
  calls = (Speaker.play.calls.size, Speaker.hush.calls.size)
  place = places[each(0..places.size)]
  for tabs in 0..30 {
    for label in place { tab.click(label) }
    for _ in 0..tabs { tab.press("tab") }
    if tab.count(css("button:focus")) == 1 { tab.press("enter") }
    if tab.count(css("dialog")) > 0 {
      tab.click(if tab.is_visible("Done") { "Done" } else { "Cancel" })
    }

    expect (Speaker.play.calls.size, Speaker.hush.calls.size) == calls
  }

  tab.click("Practice")
  wait(time_left)
  expect tab.count(css(".pulse.lit")) == 1 and tab.count(css(".bar[aria-disabled=true]")) == 8
  wait(200ms)
  expect tab.is_visible("Your turn") and tab.is_enabled("sol")
}

test "a past tune doesn't light up to the sound of a new one" {
  tab = open_after(four_answers)
  tab.click("Practice")
  tab.click("Start")
  wait(4200ms)
  expect tab.count(css(".pulse.lit")) == 1
  tab.click("Progress")
  tab.click("Tune 1")
  expect tab.count(css("dialog .lit")) == 0
  wait(1400ms)
  tab.click("Hear the tune")
  expect tab.count(css("dialog .ring.lit")) == 1
}

// The keyboard can press a button that only looks locked.
test "a press that's locked during a second listen leaves the round as it was" {
  tab = open_tab("/")
  write(tab, start(tab)[..2])
  tab.click("Hear the tune")
  (before, sounds) = (tab.texts(css(".stage")), Speaker.play.calls.size)
  for button in ["sol", "Blank", "Check", "Hear the tune", "Hear the key", "Hear yours"] {
    expect tab.is_disabled(button)
    tab.focus(button)
    tab.press("enter")
    expect tab.texts(css(".stage")) == before and Speaker.play.calls.size == sounds
  }
}
