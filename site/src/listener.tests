// What the page tests share: a listener who hears what the page plays, and writes it down.
import json
import test_tabs { BrowserTab, css, open_tab, wait }
import ./rules/notation { attempt }
import ./rules/progress { Attempt, Progress }
import ./rules/score { Beat, Pitch }
import ./saved
import ./speaker { Speaker }

pub data FakeSpeaker { can_play: Bool = true }

pub FakeSpeaker is Speaker {
  fn play(self, _beats: List<Beat>) -> Bool { @can_play }
  fn hush(self) {}
}

// The pitches of each beat of the last thing that was played.
pub fn last_beats() -> List<List<Pitch>> {
  call = Speaker.play.calls.last() else return []
  call.args.beats.map(beat => beat.pitches)
}

// The same, without its rests.
pub fn last_sound() -> List<List<Pitch>> { last_beats().filter(pitches => not pitches.is_empty()) }

const major_scale = [0, 2, 4, 5, 7, 9, 11, 12]
pub const syllables = ["do", "re", "mi", "fa", "sol", "la", "ti", "do′"]

// Waits out a new tune, and takes it down as someone with a perfect ear would: from the do that
// ends the key's five beats. The notes count from 0.
pub fn take_down() -> List<Int> {
  sound = last_sound()
  wait(15s)
  sound[5..].map(
    pitches => Int(major_scale.find(pitches[0] - sound[4][0]) else panic("it's off the row"))
  )
}

pub fn write(tab: BrowserTab, notes: [Int]) {
  for note in notes { tab.click(syllables[note]) }
}

pub fn spell(notes: [Int]) -> List<Text> { notes.map(note => Text(syllables[note])) }

pub fn start(tab: BrowserTab) -> List<Int> {
  tab.click("Start")
  take_down()
}

pub fn choose_leap(tab: BrowserTab, name: Str) { tab.type("Compose the next tunes around", name) }

// Reloads the page until it composes a tune that suits the test. A reload forgets her choice of a
// leap, so `around` chooses it each time.
pub fn start_where(tab: BrowserTab, suits: fn([Int]) -> Bool, around: Str? = none) -> List<Int> {
  for _ in 0..500 {
    if around is some(leap) { choose_leap(tab, leap) }
    tune = start(tab)
    if suits(tune) { return tune }
    tab.reload()
  }

  panic("no tune suited")
}

pub fn check(tab: BrowserTab, answer: [Int]) {
  write(tab, answer)
  tab.click("Check")
  wait(1s)
}

pub fn next_tune(tab: BrowserTab) -> List<Int> {
  tab.click("Next tune")
  take_down()
}

// Starts a tune of four notes that opens with a 5th up, and that stays on the row if that's shrunk.
pub fn start_with_a_fifth(tab: BrowserTab) -> List<Int> {
  start_where(tab, tune => tune[1] - tune[0] == 4 and tune[2] > 0 and tune[3] > 0)
}

pub fn shrunk(tune: [Int]) -> List<Int> { [tune[0], tune[1] - 1, tune[2] - 1, tune[3] - 1] }

// The names on the beads that have this mark.
pub fn beads(tab: BrowserTab, mark: Str) -> List<Text> { tab.texts(css(".bead[data-mark={mark}]")) }

pub fn start_over(tab: BrowserTab) {
  for label in ["Progress", "Start over", "Erase"] { tab.click(label) }
}

// The tests have their own copies of the keys, so that they notice if the page stops reading what
// was saved under them.
pub fn store_progress(tab: BrowserTab, text: Str) {
  tab.store(:local, "play-back-the-tune.progress", text)
}

pub fn store_settings(tab: BrowserTab, text: Str) {
  tab.store(:local, "play-back-the-tune.settings", text)
}

// Replaces her progress with that of a new listener whose tunes have this many notes.
pub fn set_length(tab: BrowserTab, length: Int) {
  store_progress(tab, `{"progress":{"memory":{"length":` + "{length}\}\}\}")
}

// Opens Progress for someone who has given these answers, each after one listen.
pub fn open_after(answers: [(Str, Str)]) -> BrowserTab {
  open_after_attempts(answers.map(((melody, answer)) => attempt(melody, answer)))
}

pub fn open_after_attempts(attempts: [Attempt]) -> BrowserTab {
  var progress = Progress {}
  for next in attempts { progress.record(next) }

  tab = open_tab("/")
  store_progress(tab, json.encode(saved.Saved { progress }))
  tab.click("Progress")
  tab
}

// These are right, shrunk, shrunk again, and short of a note.
pub const four_answers: List<(Str, Str)> = [
  ("154", "154"), ("2654", "2543"), ("26543", "25432"), ("135864", "15864"),
]

// Opens the page on this one past tune.
pub fn reopen(melody: Str, answer: Str) -> BrowserTab {
  tab = open_after([(melody, answer)])
  tab.click("Tune 1")
  tab
}

// The numbers of the tunes in the CSV.
pub fn downloaded(tab: BrowserTab) -> List<Int?> {
  tab.click("Download CSV")
  tab.downloads()[0].text().lines()[1..].map(row => row.cut(',').0.to_int())
}

// Sorting by number puts the oldest tune first.
pub fn oldest_in_table(tab: BrowserTab) -> Text {
  tab.click("Tune")
  tab.texts(css("tbody button"))[0]
}
