// The tune in hand, and what the listener can do with it.
//
// During a listen she can't write, listen again or hand in, or the tune wouldn't be held in memory
// at all. Those presses are refused here. One that only makes a sound is left to the player.
import random
import widgets/dialog
import ./player
import ./rules/diagnosis { Diagnosis }
import ./rules/examples { Example }
import ./rules/round { Round }
import ./rules/scale { Key, Leap, Names, Note }
import ./rules/score
import ./saved

pub var current: Round? = none

// A leap that the listener has asked to practice, in place of the page's own choice.
pub var chosen_leap: Leap? = none
pub var example = Example.shrunk

live tempo = saved.settings.tempo
pub live key = @current?.key else Key.c
pub live names = Names { naming: saved.settings.naming, key: @key }
pub live is_writing = @current is some(round) and not round.is_handed_in
live is_muted = @is_writing and saved.settings.writes_silently
pub live can_hear_answer = @current?.answer is some([_, ..]) and not @is_muted

// What the stage shows marked, which is an example until the first tune.
pub live marking: Diagnosis? = match @current {
  none => @example.diagnose()
  some(round) if round.is_handed_in => round.attempt().diagnose()
  else => none
}

pub fn show_example(example: Example) {
  @example = example
  tune = score.tune(@key, @tempo, examples.tune)
  answer = score.phrase(@key, @tempo, :written, example.answer())
  player.play(:stage, tune + [score.rest(700ms)] + answer)
}

pub fn choose_leap(leap: Leap?) { @chosen_leap = leap }

pub fn start_tune() {
  // A tune that she's still writing is never replaced.
  claim if old @is_writing { @current == old @current }

  if @is_writing or hand_in.running { return }
  @current = next_round()
  present(score.cadence(@key) + [score.rest(700ms)])
}

// Only this reads the switch, so a change to it applies from the next tune.
fn next_round() -> Round {
  claim if old saved.settings.starts_and_ends_on_do {
    result.tune.notes[0] == 0 and result.tune.notes.last() is some(0 | 7)
  }

  var rng = random.new(Random.below(1 << 48))
  tune = saved.progress.next_tune(@chosen_leap, saved.settings.starts_and_ends_on_do, edit rng)
  Round(tune, Key.all[rng.below(Key.all.size)])
}

pub fn hear_again() {
  claim if old player.is_listening { @current == old @current }

  if player.is_listening { return }
  if @current is none { return show_example(@example) }
  if edit @current is some(round) { round.count_listen() }
  present([])
}

fn present(take lead_in: List<score.Beat>) {
  round = @current else return
  beats = lead_in + score.tune(round.key, @tempo, round.tune.notes)
  if round.is_handed_in { player.play(:stage, beats) } else { player.listen(beats) }
}

pub fn hear_key() { player.play(:stage, score.cadence(@key)) }

pub fn hear_answer() {
  round = @current else return
  if @can_hear_answer {
    player.play(:stage, score.phrase(round.key, @tempo, :written, round.answer))
  }
}

pub fn press(note: Note) {
  claim if old player.is_listening { @current == old @current }

  if player.is_listening { return }
  if edit @current is some(round) { round.write(note) }
  beat = score.single(@key, note)
  player.play(:stage, [if @is_muted { score.Beat { ..beat, pitches: [] } } else { beat }])
}

pub fn leave_blank() {
  claim if old player.is_listening { @current == old @current }

  if player.is_listening { return }
  if edit @current is some(round) { round.write(none) }
}

pub fn select(place: Int) {
  if edit @current is some(round) { round.select(place) }
}

pub fn select_previous() {
  if @current is some(round) { select(round.selected - 1) }
}

pub fn select_next() {
  if @current is some(round) { select(round.selected + 1) }
}

pub fn undo() {
  if edit @current is some(round) { round.undo() }
}

pub action hand_in() {
  skip if running

  if player.is_listening { return }
  if edit @current is some(round) and round.hand_in() is some(attempt) { saved.record(attempt) }

  // "Next tune" appears where "Check" was, and the second half of a double click mustn't press it.
  await sleep(400ms)
}

// Takes the next step, but never gives up on a tune by itself.
pub fn advance() {
  if not @is_writing { return start_tune() }
  if @current?.answer is some([_, ..]) { hand_in() }
}

// Clears the way for the next volunteer, or for a fresh start.
pub action start_over() {
  skip if running

  detail = "This erases your tunes, your tricky leaps and your length from this browser."
  if not await dialog.confirm(
    "Start over?",
    detail: detail,
    accept: "Erase",
    is_destructive: true,
  ) {
    return
  }

  saved.erase_progress()
  player.cut_off()
  (@current, @chosen_leap) = (none, none)
}
