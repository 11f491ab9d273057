// The note names, the tempo and the silent bars.
import test_tabs { BrowserTab, css, open_tab }
import ./listener { FakeSpeaker, check, last_sound, open_after, start, start_where, write }
import ./speaker { Speaker }

with test_tabs, Speaker = FakeSpeaker {}

fn set(tab: BrowserTab, field: Str, choice: Str) {
  tab.click("Settings")
  tab.type(field, choice)
  tab.click("Done")
}

test "letters follow the key of the tune, and the choice is remembered" {
  tab = open_tab("/")
  set(tab, "Note names", "C D E, in the tune's key")
  tab.reload()
  expect tab.texts(css(".bar .name")) == ["C", "D", "E", "F", "G", "A", "B", "C′"]
  _ = start_where(tab, _ => last_sound()[4] == [62])
  expect tab.texts(css(".bar .name")) == ["D", "E", "F♯", "G", "A", "B", "C♯", "D′"]
  expect tab.texts(css(".facts"))[0].starts_with("D major")
}

test "the tempo sets how long each note of the tune lasts" {
  tab = open_tab("/")
  set(tab, "Tempo", "Slow")
  tab.click("Start")
  expect Speaker.play.calls.last()?.args.beats.last()?.length == 900ms
}

test "a mistake is compared in the tune's key and at the chosen tempo, now and when reopened" {
  tab = open_tab("/")
  set(tab, "Tempo", "Quick")
  _ = start_where(tab, _ => last_sound()[4] != [60])
  heard = last_sound()[5..]
  tab.click("I lost it")
  if each(false, true) {
    tab.click("Progress")
    tab.click("Tune 1")
  }

  tab.click("Compare mistake 1")
  expect last_sound() == heard
  expect Speaker.play.calls.last()?.args.beats[0].length == 420ms
}

test "silent bars make no sound until the answer is checked" {
  tab = open_tab("/")
  tab.click("Settings")
  tab.click("Silent bars while I write, as in a dictation exam")
  tab.click("Done")
  tune = start(tab)
  write(tab, tune[..2])
  expect last_sound() == [] and tab.count(css(".bead")) == 2 and tab.is_disabled("Hear yours")
  check(tab, tune[2..])
  tab.click("Hear yours")
  expect last_sound().size == 4
}

test "a browser that can't make sound says so" {
  tab = open_tab("/")
  Speaker.play.answer_next(false)
  tab.click("Start")
  expect tab.is_visible("This browser can't make sound, so there's nothing to hear.")
}

test "numbers name each bar just once, and a past tune's beads and words too" {
  tab = open_after([("26543", "25432")])
  set(tab, "Note names", "1 2 3")
  tab.click("Practice")
  expect tab.texts(css(".bar")) == ["1", "2", "3", "4", "5", "6", "7", "8"]
  tab.click("Progress")
  tab.click("Tune 1")
  expect tab.texts(css("dialog .bead")) == ["2", "5", "4", "3", "2"]
  expect tab.texts(css("dialog .findings p")) == [
    "The tune went a 5th up, from 2 to 6. You wrote a 4th up. The next 3 notes are off pitch only because of that.",
  ]
}
