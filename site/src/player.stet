// Plays one thing at a time, and says which beat is sounding so that the page can light it up.
import ./rules/score { Beat, Cue }
import ./speaker { Speaker }

var cue: Cue? = none
pub var is_silent = false

pub live played = if @cue is some(:played(position)) { some(position) } else { none }
pub live written = if @cue is some(:written(position)) { some(position) } else { none }
pub live pressed = if @cue is some(:pressed(note)) { some(note) } else { none }

pub action play(take beats: List<Beat>) {
  restart if running

  Speaker.hush()
  @is_silent = not Speaker.play(beats)

  // Each wait is measured from the start, so that late timers don't leave the lights behind.
  var due = Clock.monotonic()
  for beat in beats {
    @cue = beat.cue
    due += beat.length
    await sleep(max(due - Clock.monotonic(), 0s))
  }

  @cue = none
}
