// The stage, from the opening example to a written answer.
import test_tabs { BrowserTab, css, open_tab, wait }
import ./listener { FakeSpeaker, last_sound, open_after, spell, start, take_down, write }
import ./speaker { Speaker }

with test_tabs, Speaker = FakeSpeaker {}

test "a bar sounds its note, and lights up for a moment" {
  tab = open_tab("/")
  tab.click("sol")
  expect last_sound() == [[67]]
  expect tab.texts(css(".bar.lit .name")) == ["sol"]
  wait(1s)
  expect tab.count(css(".bar.lit")) == 0
}

test "a round sounds a key and then four notes, without showing them" {
  tab = open_tab("/")
  tab.click("Start")
  expect last_sound().map(pitches => pitches.size) == [4, 4, 4, 4, 1, 1, 1, 1, 1]
  expect tab.is_visible("Here's the key")
  wait(4200ms)
  expect tab.is_visible("Listen")
  expect tab.count(css(".pulse")) == 4 and tab.count(css(".pulse.lit")) == 1
  expect tab.count(css(".bead")) == 0
  wait(1400ms)
  expect tab.is_visible("Your turn")
}

test "nothing can be written or played over the tune" {
  tab = open_tab("/")
  tab.click("Start")
  wait(4s)
  for control in ["sol", "Blank", "Hear the key", "Hear the tune"] {
    expect tab.is_disabled(control)
  }
}

test "notes are drawn as they're written, and can be undone and played back" {
  tab = open_tab("/")
  tab.click("Start")
  home = last_sound()[4][0]
  _ = take_down()
  expect tab.is_disabled("Undo")
  write(tab, [0, 4, 7])
  tab.click("Undo")
  write(tab, [2])
  expect tab.texts(css(".bead")) == ["do", "sol", "mi"]
  tab.click("Hear yours")
  expect last_sound() == [[home], [home + 7], [home + 4]]
}

test "hearing it again plays the same tune, is counted, and keeps the answer" {
  tab = open_tab("/")
  tab.click("Start")
  first = last_sound()
  tune = take_down()
  write(tab, tune[..2])
  tab.click("Hear the key")
  expect last_sound() == first[..5]
  tab.click("Hear the tune")
  expect last_sound() == first[5..]
  expect tab.texts(css(".facts"))[0].ends_with("major · 4 notes · 2 listens")
  expect tab.texts(css(".bead")) == spell(tune[..2])
}

test "an answer can run two notes over, and no more" {
  tab = open_tab("/")
  _ = start(tab)
  write(tab, [0, 1, 2, 3, 4])
  expect tab.is_visible("That's 1 note more than the tune had.")
  write(tab, [5, 6])
  expect tab.texts(css(".bead")) == ["do", "re", "mi", "fa", "sol", "la"]
  expect tab.is_visible("There's no room for more. Undo a note, or check your answer.")
}

test "the first screen marks four examples as their captions say" {
  tab = open_tab("/")
  expect tab.has_text(css(".stage header"), "Six of these notes are off pitch")
  expect tab.count(css(".bead")) - tab.count(css(".bead[data-mark=right]")) == 6
  for (example, finding) in [
    ("Wrong way", "Wrong direction"),
    ("Dropped note", "Dropped note"),
    ("Lost middle", "Forgotten middle"),
    ("Shrunk leap", "Leap too small"),
  ] {
    tab.click(example)
    expect tab.texts(css(".findings h3")) == [finding]
  }

  expect last_sound().map(beat => beat[0])
    == [60, 69, 67, 64, 65, 62, 64, 60, 67, 65, 62, 64, 60, 62]
}

test "every screen fits a small phone, and the bars stay put when an answer is marked" {
  tab = open_after([("135864213531", "12475311"), ("2654", "2543")])
  tab.resize(340, 700)
  expect not tab.overflows_horizontally(css("html"))
  tab.click("Practice")
  expect not tab.overflows_horizontally(css("html"))
  tab.resize(1280, 800)
  write(tab, start(tab))
  before = tab.bounding_box(css(".keyboard"))
  tab.click("Check")
  expect tab.bounding_box(css(".keyboard")) == before
}

test "random clicks, keys and reloads never break the page" {
  set_time_limit(120s)
  tab = open_after([("2654", "2543")])
  tab.click("Practice")
  tab.click("Start")
  wait(10s)
  tab.run_random_steps(80)
  expect tab.count(css("h1")) == 1
}

fn rung(tab: BrowserTab, name: Str) -> Text {
  tab.attribute(css(".rung-name", text: name), "y") else panic("there's no such rung")
}

test "a written note sits on its own rung, and higher notes are higher up" {
  tab = open_tab("/")
  _ = start(tab)
  write(tab, [1, 5])
  expect tab.attribute(css(".bead circle[cx='12.50%']"), "cy") == rung(tab, "re")
  expect tab.attribute(css(".bead circle[cx='37.50%']"), "cy") == rung(tab, "la")
  expect (rung(tab, "do"), rung(tab, "do′")) == ("93.00%", "19.50%")
}

test "the lines join each note to the next, and the answer's line spans a gap" {
  tab = open_tab("/")
  tab.click("Lost middle")

  // The tune is do la sol mi fa re mi, in seven columns, and the answer is do la re mi.
  tune_link = css(".tune-link[x1='35.71%'][x2='50.00%']")
  expect tab.attribute(tune_link, "y1") == rung(tab, "sol")
    and tab.attribute(tune_link, "y2") == rung(tab, "mi")
  answer_link = css(".answer-link[x1='21.43%'][x2='78.57%']")
  expect tab.attribute(answer_link, "y1") == rung(tab, "la")
    and tab.attribute(answer_link, "y2") == rung(tab, "re")
}

test "each note lights up as it sounds, first in the tune and then in the answer" {
  tab = open_tab("/")
  tab.click("Compare mistake 1")
  wait(900ms)
  expect tab.texts(css(".ring.lit")) == ["la"] and tab.count(css(".bead.lit")) == 0
  wait(1900ms)
  expect tab.texts(css(".bead.lit")) == ["sol"] and tab.count(css(".ring.lit")) == 0
}

test "a half-written answer waits while the other screen is open" {
  tab = open_tab("/")
  _ = start(tab)
  write(tab, [0, 4])
  tab.click("Progress")
  tab.press("3")
  wait(1s)
  tab.click("Practice")
  expect tab.texts(css(".bead")) == ["do", "sol"]
}
