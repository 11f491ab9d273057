// Plays one thing at a time, and says which beat is sounding so that the page can light it up.
//
// Only Start over may cut off a listen, so its lock is kept here, where every sound passes. The
// player refuses any other sound, and the session refuses a press that would change the round. A
// view only shows the lock, and passes every press on.
import ./rules/score { Beat, Cue }
import ./speaker { Speaker }

// Whose notes a sound has: the stage's, or those of the past tune with this number.
pub type Source = stage | past(Int)

var sounding = Source.stage
var cue: Cue? = none
pub var is_silent = false

// All the beats of what's sounding, until she has heard its last note.
var unfinished: List<Beat> = []

// A listen lasts until its last note, and meanwhile nothing else can be played.
pub var is_listening = false

pub live pressed = if @cue is some(:pressed(note)) { some(note) } else { none }

pub fn played(source: Source) -> Int? {
  if @sounding == source and @cue is some(:played(position)) { position } else { none }
}

pub fn written(source: Source) -> Int? {
  if @sounding == source and @cue is some(:written(position)) { position } else { none }
}

// Takes over from whatever is sounding, unless that's a listen.
pub fn play(source: Source, take beats: List<Beat>) {
  claim if old @is_listening { sound never called and @is_listening }

  if not @is_listening { sound(source, beats) }
}

// Plays a tune that she's to write down.
pub fn listen(take beats: List<Beat>) {
  claim if old @is_listening { sound never called }

  play(:stage, beats)
  @is_listening = true
}

pub fn stop(source: Source) {
  claim if old @is_listening or old @sounding != source { sound never called }

  if @sounding == source { play(source, []) }
}

// Stops any sound, even a listen.
pub fn cut_off() {
  @is_listening = false
  stop(@sounding)
}

action sound(source: Source, take beats: List<Beat>) {
  restart if running

  (@sounding, @unfinished) = (source, beats)
  Speaker.hush()
  @is_silent = not Speaker.play(beats)

  // Each wait is measured from the start, so that late timers don't leave the lights behind.
  var due = Clock.monotonic()
  for i, beat in beats {
    @cue = beat.cue
    if i == beats.size - 1 {
      // A quick listener starts to write while the last note is still ringing.
      await sleep_until(due + 150ms)
      (@unfinished, @is_listening) = ([], false)
    }

    due += beat.length
    await sleep_until(due)
  }

  @cue = none
}

// While she's at another page, the browser holds the sound still but the clock runs on. So if Back
// restores this page, an unfinished sound starts again, and a listen stays locked all the while.
task start_again_after_back {
  loop {
    await Window.wait_for(["pagehide"])
    if not sound.running { continue }
    sound.stop()
    await Window.wait_for(["pageshow"])
    sound(@sounding, @unfinished)
  }
}

fn sleep_until(due: MonotonicTime) { await sleep(max(due - Clock.monotonic(), 0s)) }
