// Plays one thing at a time, and says which beat is sounding so that the page can light it up.
import ./rules/score { Beat, Cue }
import ./speaker { Speaker }

// Whose notes a sound has: the stage's, or those of the past tune with this number.
pub type Source = stage | past(Int)

var sounding = Source.stage
var cue: Cue? = none
pub var is_silent = false

pub live pressed = if @cue is some(:pressed(note)) { some(note) } else { none }

pub fn played(source: Source) -> Int? {
  if @sounding == source and @cue is some(:played(position)) { position } else { none }
}

pub fn written(source: Source) -> Int? {
  if @sounding == source and @cue is some(:written(position)) { position } else { none }
}

pub fn stop() { play(@sounding, []) }

pub action play(source: Source, take beats: List<Beat>) {
  restart if running

  @sounding = source
  Speaker.hush()
  @is_silent = not Speaker.play(beats)

  // Each wait is measured from the start, so that late timers don't leave the lights behind.
  var due = Clock.monotonic()
  for beat in beats {
    @cue = beat.cue
    due += beat.length
    await sleep(max(due - Clock.monotonic(), 0s))
  }

  @cue = none
}
