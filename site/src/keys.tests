// The keyboard shortcuts.
import test_tabs { css, open_tab, role, wait }
import ./listener { FakeSpeaker, last_beats, last_sound, start, take_down, write }
import ./speaker { Speaker }

with test_tabs, Speaker = FakeSpeaker {}

test "a whole round can be played from the keyboard" {
  tab = open_tab("/")
  tab.press("enter")
  tune = take_down()
  for note in tune + [0] { tab.press("{note + 1}") }
  tab.press("backspace")
  tab.press("y")
  yours = last_sound()
  tab.press("k")
  expect last_sound().size == 5
  tab.press("t")
  expect last_sound() == yours
  wait(5s)
  tab.press("enter")
  expect tab.is_visible("Every note right")
  wait(1s)
  tab.press("enter")
  expect tab.is_visible("Here's the key")
}

test "keys do nothing while the tune is sounding, and Enter doesn't give up" {
  tab = open_tab("/")
  tab.press("enter")
  for key in ["3", "t", "k", "y", "enter"] { tab.press(key) }
  expect Speaker.play.calls.size == 1
  wait(10s)
  tab.press("enter")
  expect tab.is_visible("Your turn") and tab.count(css(".bead")) == 0
  expect tab.texts(css(".facts"))[0].ends_with("1 listen")
}

test "a key that's held down writes one note" {
  tab = open_tab("/")
  _ = start(tab)
  tab.key_down("5")
  for _ in 0..3 { tab.key_repeat("5") }
  expect tab.texts(css(".bead")) == ["sol"]
}

test "Enter checks an answer that was clicked in" {
  tab = open_tab("/")
  write(tab, start(tab))
  tab.press("enter")
  expect tab.is_visible("Every note right")
}

test "Enter presses a button that has been tabbed to" {
  tab = open_tab("/")
  _ = start(tab)
  write(tab, [0])
  tab.press_in("la", "enter")
  expect tab.texts(css(".bead")) == ["do", "la"] and tab.is_focused("la")
}

test "the help lists the keys, which are left alone while it's open" {
  tab = open_tab("/")
  _ = start(tab)
  tab.click("How it works")
  expect tab.has_text(role(:dialog), "Undo a note")
  tab.press("3")
  tab.press("escape")
  expect tab.count(css(".bead")) == 0 and not tab.is_visible(role(:dialog))
}

test "on the opening screen, T plays the example again, and that's no listen" {
  tab = open_tab("/")
  tab.click("Dropped note")
  wait(10s)
  tab.press("t")
  expect Speaker.play.calls.size == 2
  expect last_beats()
    == [[60], [69], [67], [64], [65], [62], [64], [], [60], [69], [64], [65], [62], [64]]
  for _ in 0..10 {
    expect tab.count(css(".bar[aria-disabled=true]")) == 0
    wait(1s)
  }

  tab.click("Progress")
  expect tab.is_visible("Nothing to show yet")
}
