// How an answer is marked on the page, and what that is held against.
import test_tabs { css, open_tab, wait }
import ./listener {
  FakeSpeaker, beads, check, last_sound, next_tune, open_after, reopen, shrunk, spell, start,
  start_where, start_with_a_fifth, write,
}
import ./speaker { Speaker }

with test_tabs, Speaker = FakeSpeaker {}

test "what was sounded is what's marked right" {
  tab = open_tab("/")
  tune = start(tab)
  check(tab, tune)
  expect tab.is_visible("Every note right")
  expect beads(tab, "right") == spell(tune) and tab.count(css(".band")) == 0
}

test "a shrunk leap that's carried on is one hearing mistake" {
  tab = open_tab("/")
  tune = start_with_a_fifth(tab)
  answer = shrunk(tune)
  check(tab, answer)
  expect tab.is_visible("1 hearing mistake")
  expect tab.has_text(
    css(".stage header"),
    "1 of 4 notes on pitch, and 2 more with the right leap.",
  )
  expect tab.texts(css(".findings h3")) == ["Leap too small"]
  expect tab.has_text(css(".findings"), "You wrote a 4th up. The next 2 notes are off pitch only")
  expect beads(tab, "wrong") == spell(answer[1..2]) and beads(tab, "carried") == spell(answer[2..])
  expect tab.texts(css(".ring text")) == spell(tune[1..])
  expect tab.count(css(".answer-link[data-mark=wrong]")) == 1
  expect tab.count(css(".answer-link[data-mark=right]")) == 2

  tab.click("Compare mistake 1")
  pitches = last_sound().map(beat => beat[0])
  expect pitches.size == 4 and pitches[0] == pitches[2]
  expect pitches[1] - pitches[0] == 7 and pitches[3] - pitches[2] is 5 | 6
}

test "a dropped note leaves a gap in its own column, and the later notes right" {
  tab = open_tab("/")
  tune = start_where(tab, tune => tune[1] != tune[3] and tune[0] != tune[2])
  check(tab, [tune[0], tune[2], tune[3]])
  expect tab.is_visible("1 memory slip")
  expect tab.texts(css(".findings h3")) == ["Dropped note"]
  expect beads(tab, "right") == spell([tune[0], tune[2], tune[3]])
  expect tab.attribute(css(".band circle"), "cx") == "37.50%"
  for (x, note) in [("12.50%", tune[0]), ("62.50%", tune[2]), ("87.50%", tune[3])] {
    rung = tab.attribute(css(".rung-name", text: spell([note])[0]), "y")
    expect tab.attribute(css(".bead circle[cx='{x}']"), "cy") == rung
  }
}

test "two notes missing from the middle are a forgotten middle" {
  tab = open_tab("/")
  tune = start_where(tab, tune => Set.of(tune).size == 4)
  check(tab, [tune[0], tune[3]])
  expect tab.texts(css(".findings h3")) == ["Forgotten middle"]
}

test "giving up shows the tune" {
  tab = open_tab("/")
  tune = start(tab)
  tab.click("I lost it")
  expect tab.texts(css(".findings h3")) == ["Forgotten tune"]
  expect tab.texts(css(".ring text")) == spell(tune)
}

test "once an answer is marked, the bars and replays no longer change it" {
  tab = open_tab("/")
  tune = start(tab)
  check(tab, tune)
  tab.click("Hear the tune")
  write(tab, [3])
  expect last_sound().size == 1 and beads(tab, "right") == spell(tune)
  expect tab.texts(css(".facts"))[0].ends_with("1 listen")
}

test "a double click on Check doesn't skip the marking" {
  tab = open_tab("/")
  write(tab, start(tab))
  tab.click("Check")
  wait(100ms)
  tab.click("Next tune")
  expect tab.is_visible("Every note right")
  wait(1s)
  expect next_tune(tab).size == 4 and tab.count(css(".bead")) == 0
}

test "a dropped note and one that fills out the length are held against memory, and no leap" {
  tab = reopen("56723", "56233")
  expect tab.texts(css("dialog .findings p")) == [
    "You left out note 3, ti. That doesn't count against the others.",
    "You added mi after note 5.",
  ]
  expect tab.texts(css("dialog .bead[data-mark=right]")) == ["sol", "la", "re", "mi"]
  tab.click("Done")
  tab.click("Practice")
  expect tab.count(css(".ear li")) == 0 and tab.texts(css(".memory strong")) == ["3 notes"]
}

test "shrinking every leap is held against those leaps, and doesn't shorten the tunes" {
  (melody, answer, way) = each(("1358", "1235", "up"), ("8641", "8764", "down"))
  tab = reopen(melody, answer)
  expect tab.is_visible("Tune 1: 3 hearing mistakes")
  expect tab.texts(css("dialog .findings h3")) == List.filled(3, "Leap too small")
  tab.click("Done")
  tab.click("Practice")
  expect tab.texts(css(".ear li strong")) == ["3rd {way}", "4th {way}"]
  expect tab.count(css(".ear li:first-child .filled")) == 6
  expect tab.count(css(".ear li:last-child .filled")) == 3
  expect tab.texts(css(".memory strong")) == ["4 notes"]
}

test "a leap with an extra note inside it clears no trouble, and gets no dot or right line" {
  tab = open_after([("1543", "1432"), ("1543", "14543")])
  expect tab.count(css(".dot[aria-label^='5th up']")) == 1
  expect tab.count(css(".dot[aria-label='5th up, written as a 4th up 1 time']")) == 1
  tab.click("Tune 2")
  expect tab.texts(css("dialog .findings h3")) == ["Extra note"]
  expect tab.count(css("dialog .answer-link[data-mark=right]")) == 2
  tab.click("Done")
  tab.click("Practice")
  expect tab.texts(css(".ear li strong")) == ["5th up"] and tab.count(css(".ear .filled")) == 3
}
