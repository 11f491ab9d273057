import test_tabs { BrowserTab, css, open_tab, role, wait }
import ./listener {
  FakeSpeaker, check, last_sound, open_after, open_after_attempts, start, start_over, start_where,
  store_progress, write,
}
import ./rules/notation { attempt }
import ./speaker { Speaker }

with test_tabs, Speaker = FakeSpeaker {}

// These are right, shrunk, shrunk again, and short of a note.
const answers: List<(Str, Str)> = [
  ("154", "154"), ("2654", "2543"), ("26543", "25432"), ("135864", "15864"),
]

test "with no tunes written, the screen says what to do" {
  tab = open_tab("/")
  tab.click("Progress")
  expect tab.is_visible("Nothing to show yet")
}

test "the figures add up, and a tune that slipped isn't the longest held" {
  tab = open_after(answers)
  expect tab.texts(css(".figures dd")) == ["4", "1 of 4", "5 notes", "1"]
  expect tab.texts(css(".kind-chart li")) == ["Leap too small 2", "Dropped note 1"]
  expect tab.attribute(css("[data-cause=memory] .track span"), "style")?.contains("50%") == true
}

test "someone who has held nothing has no longest tune" {
  expect open_after([("154", "")]).texts(css(".figures dd")) == ["1", "0 of 1", "None yet", "0"]
}

test "a tune that took three listens isn't the longest held, and the screen says why" {
  (twice, thrice) = (attempt("2654", "2654", listens: 2), attempt("26543", "26543", listens: 3))
  tab = open_after_attempts([twice, thrice])
  expect tab.texts(css(".figures dd")) == ["2", "2 of 2", "4 notes", "0"]
  expect tab.is_visible(
    "“Longest held” counts only a tune with no memory slip that took two listens at most."
  )
  expect open_after_attempts([thrice]).texts(css(".figures dd")) == ["1", "1 of 1", "None yet", "0"]
}

test "the length chart has a bar for each tune, and marks the slip" {
  tab = open_after(answers)
  expect tab.texts(css(".length-chart li")) == ["3", "4", "5", "6"]
  expect tab.count(css(".slipped")) == 1
  expect tab.attribute(css(".slipped"), "aria-label") == "Tune 4: 6 notes, slipped"
  expect tab.attribute(css(".slipped"), "style")?.contains("50%") == true
}

test "the length chart shows the latest forty" {
  tab = open_after(List.filled(42, ("154", "154")))
  expect tab.count(css(".length-chart li")) == 40
  expect tab.attribute(css(".length-chart li:first-child"), "aria-label") == "Tune 3: 3 notes, held"
}

test "a shrunk leap's dot is in the column of what was played, level with what was written" {
  tab = open_after(answers)
  shrunk = css(".dot:not(.right)")
  right = css(".dot[aria-label='5th up, written right 1 time']")
  expect tab.attribute(shrunk, "aria-label") == "5th up, written as a 4th up 2 times"
  expect tab.attribute(shrunk, "cx") == "75.00%" and tab.attribute(right, "cx") == "75.00%"
  expect tab.attribute(shrunk, "cy") == tab.attribute(css(".axis", text: "4th ↑"), "y")
  expect tab.attribute(right, "cy") == tab.attribute(css(".axis", text: "5th ↑"), "y")
  expect tab.attribute(right, "cy") == tab.attribute(css(".true-size[x='72.60%']"), "y")
}

test "a leap with an extra note inside it clears no trouble, and gets no dot or right line" {
  tab = open_after([("1543", "1432"), ("1543", "14543")])
  expect tab.count(css(".dot[aria-label^='5th up']")) == 1
  expect tab.count(css(".dot[aria-label='5th up, written as a 4th up 1 time']")) == 1
  tab.click("Tune 2")
  expect tab.texts(css("dialog .findings h3")) == ["Extra note"]
  expect tab.count(css("dialog .answer-link[data-mark=right]")) == 2
  tab.click("Done")
  tab.click("Practice")
  expect tab.texts(css(".ear li strong")) == ["5th up"] and tab.count(css(".ear .filled")) == 3
}

// The tooltips that someone sees by pressing Tab all the way through the screen.
fn tips_by_keyboard(tab: BrowserTab) -> List<Text> {
  var tips = List<Text>()
  tab.focus("Progress")
  for _ in 0..100 {
    tab.press("tab")
    if tab.is_focused("Tune 1") { return tips }
    wait(1s)
    tips += tab.texts(role(:tooltip))
  }

  panic("Tab never reached the last row")
}

test "how often a leap was shrunk can be found out without a mouse" {
  expect tips_by_keyboard(open_after(answers)).has("5th up, written as a 4th up 2 times")
}

test "every tooltip can be reached by Tab, unless the table says the same" {
  tab = open_after(answers + [each(("1876", "1765"), ("8123", "8876"), ("3524", "3333"))])
  expect tips_by_keyboard(tab).size == tab.count(css("[data-tip]:not(.length-chart li)"))
}

test "a half-written answer waits while the other screen is open" {
  tab = open_tab("/")
  _ = start(tab)
  write(tab, [0, 4])
  tab.click("Progress")
  tab.press("3")
  wait(1s)
  tab.click("Practice")
  expect tab.texts(css(".bead")) == ["do", "sol"]
}

test "the table lists the tunes, newest first" {
  tab = open_after(answers)
  expect tab.texts(css("tbody tr")) == [
    "Tune 4 3rd up 6 1 Dropped note",
    "Tune 3 5th up 5 1 Leap too small",
    "Tune 2 5th up 4 1 Leap too small",
    "Tune 1 5th up 3 1 Every note right",
  ]
}

test "a past tune opens with its own marking" {
  tab = open_after(answers)
  tab.click("Tune 2")
  expect tab.is_visible("Tune 2: 1 hearing mistake")
  expect tab.texts(css("dialog .bead")) == ["re", "sol", "fa", "mi"]
  tab.click("Compare mistake 1")
  expect last_sound() == [[62], [69], [62], [67]]
  tab.click("Hear yours")
  expect last_sound() == [[62], [67], [65], [64]]
  tab.click("Done")
  expect not tab.is_visible(role(:dialog)) and last_sound() == []
}

test "a dropped note and one that fills out the length are held against memory, and no leap" {
  tab = open_after([("56723", "56233")])
  tab.click("Tune 1")
  expect tab.texts(css("dialog .findings p")) == [
    "You left out note 3, ti. That doesn't count against the others.",
    "You added mi after note 5.",
  ]
  expect tab.texts(css("dialog .bead[data-mark=right]")) == ["sol", "la", "re", "mi"]
  tab.click("Done")
  tab.click("Practice")
  expect tab.count(css(".ear li")) == 0 and tab.texts(css(".memory strong")) == ["3 notes"]
}

test "shrinking every leap is held against those leaps, and doesn't shorten the tunes" {
  (melody, answer, way) = each(("1358", "1235", "up"), ("8641", "8764", "down"))
  tab = open_after([(melody, answer)])
  tab.click("Tune 1")
  expect tab.is_visible("Tune 1: 3 hearing mistakes")
  expect tab.texts(css("dialog .findings h3")) == List.filled(3, "Leap too small")
  tab.click("Done")
  tab.click("Practice")
  expect tab.texts(css(".ear li strong")) == ["3rd {way}", "4th {way}"]
  expect tab.count(css(".ear li:first-child .filled")) == 6
  expect tab.count(css(".ear li:last-child .filled")) == 3
  expect tab.texts(css(".memory strong")) == ["4 notes"]
}

test "a saved tune with no room to carry on from its leap still opens" {
  tab = open_after([("15413", "15413")])
  tab.click("Tune 1")
  expect tab.texts(css("dialog .bead")) == ["do", "sol", "fa", "do", "mi"]
}

test "the longest tune reopens with the longest answer" {
  tab = open_after([("135864213531", "13586421353188")])
  tab.click("Tune 1")
  expect tab.is_visible("Tune 1: 2 memory slips") and tab.count(css("dialog .bead")) == 14
  expect tab.texts(css("dialog .findings p")) == List.filled(2, "You added do′ after note 12.")
}

test "a past tune doesn't light up to the sound of a new one" {
  tab = open_after(answers)
  tab.click("Practice")
  tab.click("Start")
  wait(4200ms)
  expect tab.count(css(".pulse.lit")) == 1
  tab.click("Progress")
  tab.click("Tune 1")
  expect tab.count(css("dialog .lit")) == 0
  wait(1400ms)
  tab.click("Hear the tune")
  expect tab.count(css("dialog .ring.lit")) == 1
}

test "a past tune is played in the key that it was heard in" {
  tab = open_tab("/")
  tune = start_where(tab, _ => last_sound()[4] != [60])
  heard = last_sound()[5..].map(beat => beat[0])
  check(tab, tune)
  tab.click("Progress")
  tab.click("Tune 1")
  tab.click("Hear the tune")
  expect last_sound().map(beat => beat[0]) == heard
}

test "the download has a row for each tune" {
  tab = open_after([("154", "154"), ("2687535", "257424"), ("318", "")])
  tab.click("Download CSV")
  expect tab.downloads()[0].text().lines() == [
    "tune,key,composed_around,length,listens,played,written,hearing_mistakes,memory_slips,mistakes",
    "1,c,5th up,3,1,1 5 4,1 5 4,0,0,",
    "2,c,5th up,7,1,2 6 8 7 5 3 5,2 5 7 4 2 4,1,1,shrunk dropped_note",
    "3,c,3rd down,3,1,3 1 8,,0,1,lost_tune",
  ]
}

// The numbers of the tunes in the CSV.
fn downloaded(tab: BrowserTab) -> List<Int?> {
  tab.click("Download CSV")
  tab.downloads()[0].text().lines()[1..].map(row => row.cut(',').0.to_int())
}

// Sorting by number puts the oldest tune first.
fn oldest_in_table(tab: BrowserTab) -> Text {
  tab.click("Tune")
  tab.texts(css("tbody button"))[0]
}

test "after 2,001 tunes, the table, the figures and the download have all but the first" {
  tab = open_after([("15432", "15432")] + List.filled(2000, ("154", "154")))
  expect tab.is_visible("Only the latest 2,000 are kept.")
  expect tab.texts(css(".figures dd")) == ["2001", "2000 of 2000", "3 notes", "0"]
  expect oldest_in_table(tab) == "Tune 2"
  expect downloaded(tab) == List.filled_by(2000, i => some(i + 2))
}

// Opens a history of 200 tunes, as it was saved when that was the most, and writes one more.
fn go_on_from_200(first: Int) -> BrowserTab {
  rest =
    `"attempt":{"melody":[0,4,3],"leap":4,"answer":[0,4,3],"listens":1,"key":"c"},"mistakes":[]`
  entries = List.filled_by(200, i => "\{\"number\":{first + i},{rest}\}").join(",")
  tab = open_tab("/")
  store_progress(tab, `{"progress":{"history":[` + entries + "]\}\}")
  check(tab, start(tab))
  tab.click("Progress")
  tab
}

test "an older history of 200 opens whole and goes on growing" {
  tab = go_on_from_200(1)
  expect not tab.has_text(css(".tunes"), "kept")
  expect oldest_in_table(tab) == "Tune 1"
  expect downloaded(tab) == List.filled_by(201, i => some(i + 1))
}

test "an older history that had already lost tunes says where it starts" {
  tab = go_on_from_200(51)
  expect tab.is_visible("Nothing before Tune 51 was kept. From now on, the latest 2,000 are.")
  expect downloaded(tab) == List.filled_by(201, i => some(i + 51))
}

test "starting over asks first, and then erases the progress and the tune in hand" {
  tab = open_after(answers)
  tab.click("Start over")
  tab.click("Cancel")
  expect tab.count(css("tbody tr")) == 4

  tab.click("Practice")
  tab.click("Start")
  start_over(tab)
  expect tab.is_visible("Nothing to show yet")
  tab.click("Practice")
  expect tab.is_enabled("Start") and tab.is_enabled("sol") and tab.count(css(".ear li")) == 0
  tab.reload()
  tab.click("Progress")
  expect tab.is_visible("Nothing to show yet")
}

test "the table says how many listens a tune took" {
  tab = open_tab("/")
  tune = start(tab)
  tab.click("Hear the tune")
  wait(5s)
  check(tab, tune)
  tab.click("Progress")
  expect tab.texts(css("tbody tr"))[0].ends_with(" 4 2 Every note right")
}
