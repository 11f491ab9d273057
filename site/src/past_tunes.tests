// A tune that's reopened from the history.
import test_tabs { css, open_tab, role }
import ./listener { FakeSpeaker, check, four_answers, last_sound, open_after, reopen, start_where }
import ./speaker { Speaker }

with test_tabs, Speaker = FakeSpeaker {}

test "a past tune opens with its own marking" {
  tab = open_after(four_answers)
  tab.click("Tune 2")
  expect tab.is_visible("Tune 2: 1 hearing mistake")
  expect tab.texts(css("dialog .bead")) == ["re", "sol", "fa", "mi"]
  tab.click("Compare mistake 1")
  expect last_sound() == [[62], [69], [62], [67]]
  tab.click("Hear yours")
  expect last_sound() == [[62], [67], [65], [64]]
  tab.click("Done")
  expect not tab.is_visible(role(:dialog)) and last_sound() == []
}

test "a past tune is played in the key that it was heard in" {
  tab = open_tab("/")
  tune = start_where(tab, _ => last_sound()[4] != [60])
  heard = last_sound()[5..].map(beat => beat[0])
  check(tab, tune)
  tab.click("Progress")
  tab.click("Tune 1")
  tab.click("Hear the tune")
  expect last_sound().map(beat => beat[0]) == heard
}

test "the longest tune reopens with the longest answer" {
  tab = reopen("135864213531", "13586421353188")
  expect tab.is_visible("Tune 1: 2 memory slips") and tab.count(css("dialog .bead")) == 14
  expect tab.texts(css("dialog .findings p")) == List.filled(2, "You added do′ after note 12.")
}

test "a tune that she gave up on reopens as forgotten, with nothing of hers to hear" {
  tab = reopen("318", "")
  expect tab.texts(css("dialog .findings h3")) == ["Forgotten tune"]
  expect tab.attribute(css("dialog .ladder svg"), "aria-label")
    == "The tune was mi do do′. You wrote nothing."
  expect tab.is_enabled("Hear the tune") and tab.is_disabled("Hear yours")
}
