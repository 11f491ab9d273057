// Composes a short tune around one leap, in either of two ways. `compose` lets it start and end on
// any note, and `compose_on_do` is for the switch "Start and end on do". Each has a part that makes
// its sketches. Both leave the same room after the leap, and keep the most singable sketch.
//
// A seed has to go on giving the same tunes, so take care over the order of the random draws.
import random
import ./scale { Leap, Length, Note, is_do, longest_melody, shortest_melody, top_note }

part composer/free, composer/on_do, composer/awkwardness

// Only this module can make a Tune. Its notes are on the row, because their type says so.
pub type Tune {
  pub readonly notes: List<Note>,
  pub readonly leap: Leap,
  // The position of the note that the leap lands on.
  pub readonly landing: Int,
}
  claim shortest_melody <= @notes.size <= longest_melody
  // The tune contains the leap that it was composed to practice.
  claim 1 <= @landing < @notes.size and @notes[@landing] - @notes[@landing - 1] == @leap
  // From the first time that a 3rd or wider comes, the tune keeps off the bar at the end of the row
  // that it leaps away from.
  claim every at in 1..@notes.size {
    if @leap.abs() >= 2 and @notes[at] - @notes[at - 1] == @leap {
      every later in at..@notes.size {
        @notes[later] != (if @leap > 0 { 0 } else { top_note })
      }
    }
  }

pub fn compose(leap: Leap, length: Length, edit rng: random.Rng) -> Tune {
  claim result.leap == leap and result.notes.size == length
  claim never panics

  // At least one note follows the leap, to show whether a listener who missed it carried on.
  landing = rng.between(1, length - 2)
  most_singable(() => sketch_freely(leap, length, landing, edit rng))
}

pub fn compose_on_do(leap: Leap, length: Length, edit rng: random.Rng) -> Tune {
  claim result.leap == leap and result.notes.size == length
  claim result.notes[0] == 0 and result.notes[length - 1] is 0 | 7
  claim never panics

  outline = draw(outlines(leap, length), it => it.strain(leap, length), edit rng)
  most_singable(() => sketch_on_do(outline, leap, length, edit rng))
}

// More sketches would make smoother tunes, but the short ones would start to repeat.
const sketch_count = 10

// Sketches several tunes, and keeps the first of those that are least awkward.
fn most_singable(next_sketch: fn() -> Tune) -> Tune {
  var best = next_sketch()
  for _ in 1..sketch_count {
    rival = next_sketch()
    if awkwardness(rival.notes) < awkwardness(best.notes) { best = rival }
  }

  best
}

// Someone who shrinks a 3rd or wider carries on a note nearer to one end of the row. So a sketch
// doesn't let such a leap come before its landing, and from there on it keeps off the spare bar.
fn needs_room(leap: Leap) -> Bool { leap.abs() >= 2 }

fn spare_bar(leap: Leap) -> Note? {
  if not needs_room(leap) { none } else if leap > 0 { 0 } else { top_note }
}
