// Leaving a blank for a lost note.
import test_tabs { css, open_tab, role, wait }
import ./listener { FakeSpeaker, beads, last_beats, open_after, reopen, spell, start, write }
import ./speaker { Speaker }

with test_tabs, Speaker = FakeSpeaker {}

test "Blank and 0 write a blank, which is silent when she hears hers, and is marked" {
  tab = open_tab("/")
  tune = start(tab)
  heard = last_beats()[6..]
  write(tab, tune[..1])
  if each(true, false) { tab.click("Blank") } else { tab.press("0") }
  write(tab, tune[2..])
  expect tab.texts(css(".bead")) == spell(tune[..1]) + ["?"] + spell(tune[2..])
  expect tab.count(css(".path")) == 1
  expect tab.is_visible("Fill in a blank if its note comes back to you. Check when you're ready.")
  tab.click("Hear yours")
  expect last_beats() == [heard[0], [], heard[2], heard[3]]
  wait(700ms)
  expect tab.texts(css(".bead.lit")) == ["?"]

  tab.click("Check")
  tab.press("0")
  expect tab.is_visible("1 memory slip") and tab.texts(css(".findings h3")) == ["Dropped note"]
  expect tab.texts(css(".bead")) == spell(tune[..1]) + ["?"] + spell(tune[2..])
  expect tab.texts(css(".memory strong")) == ["3 notes"]
}

test "0 does nothing while the tune sounds, and writes one blank if it's held down" {
  tab = open_tab("/")
  _ = start(tab)
  tab.click("Hear the tune")
  tab.press("0")
  expect tab.count(css(".bead")) == 0
  wait(5s)
  tab.key_down("0")
  for _ in 0..3 { tab.key_repeat("0") }
  expect tab.texts(css(".bead")) == ["?"]
}

test "the prompt and the help invite a blank for a lost note, and a try at the others" {
  tab = open_tab("/")
  _ = start(tab)
  expect tab.is_visible(
    "Play your best try at each note you remember. Leave a blank for a lost one."
  )
  tab.resize(390, 700)
  tab.click("How it works")
  expect tab.bounding_box(css("dialog h2")).y > 0.0
  for words in ["your best try", "leave a blank for one that you've lost", "Leave a blank"] {
    expect tab.has_text(role(:dialog), words)
  }
}

test "a blank is saved, reopened, played as a silent beat and downloaded" {
  tab = open_after([("1543", "1?43")])
  tab.reload()
  tab.click("Progress")
  expect tab.texts(css(".figures dd")) == ["1", "0 of 1", "None yet", "0"]
  tab.click("Download CSV")
  expect tab.downloads()[0].text().lines()[1] == "1,c,5th up,4,1,1 5 4 3,1 ? 4 3,0,1,dropped_note"

  tab.click("Tune 1")
  expect tab.texts(css("dialog .bead")) == ["do", "?", "fa", "mi"]
  expect tab.attribute(css("dialog .ladder svg"), "aria-label")
    == "The tune was do sol fa mi. You wrote do blank fa mi."
  tab.click("Hear yours")
  expect last_beats() == [[60], [], [65], [64]]
  tab.click("Compare mistake 1")
  expect last_beats() == [[60], [67], [65], [], [60], [], [65]]
}

test "a blank is drawn in its column, on no rung, and breaks the answer's line" {
  tab = reopen("15432", "14?21")
  expect tab.texts(css("dialog .findings h3")) == ["Leap too small", "Dropped note"]
  expect beads(tab, "carried") == ["re", "do"] and beads(tab, "blank") == ["?"]
  expect tab.attribute(css(".blank circle"), "cx") == "50.00%"
  height = tab.attribute(css(".blank circle"), "cy") else panic("it has no height")
  expect tab.count(css(".rung[y1='{height}']")) == 0 and tab.count(css(".rung[y1='93.00%']")) == 1
  expect tab.count(css(".answer-link")) == 2 and tab.count(css(".tune-link")) == 4
}

test "a stretch with a blank in it is one forgotten middle, and the other notes are right" {
  tab = reopen("1356421", each("13???21", "13?21"))
  expect tab.texts(css("dialog .findings h3")) == ["Forgotten middle"]
  expect tab.has_text(css("dialog .findings"), "Notes 3 to 5 were sol la fa. You left a blank")
  expect beads(tab, "right") == ["do", "mi", "re", "do"]
}

test "a blank at the end doesn't take the place of a note that was dropped earlier" {
  tab = reopen("56723", "5623?")
  expect tab.texts(css("dialog .findings p")) == [
    "You left out note 3, ti. That doesn't count against the others.",
    "You added a blank after note 5.",
  ]
  expect beads(tab, "right") == ["sol", "la", "re", "mi"] and beads(tab, "spare") == ["?"]
}

test "leaps into and out of blanks put no dot on the chart" {
  expect open_after([("13564", "1?5?4")]).count(css(".dot")) == 0
}

test "a leap across a spare blank clears no trouble, and gets no dot" {
  tab = open_after([("1543", "1432"), ("1543", "1?543")])
  expect tab.texts(css("tbody tr"))[0] == "Tune 2 5th up 4 1 Extra note"
  expect tab.count(css(".dot[aria-label^='5th up']")) == 1
  tab.click("Practice")
  expect tab.texts(css(".ear li strong")) == ["5th up"] and tab.count(css(".ear .filled")) == 3
}
