// Composes a short tune around one leap. It sketches several, and keeps the most singable.
import random
import ./scale { Leap, Length, Note, longest_melody, shortest_melody, top_note }

// More sketches would make smoother tunes, but the short ones would start to repeat.
const sketch_count = 10

// Only this file can make a Tune. Its notes are on the row, because their type says so.
pub type Tune {
  pub readonly notes: List<Note>,
  pub readonly leap: Leap,
  // The position of the note that the leap lands on.
  pub readonly landing: Int,
}
  claim shortest_melody <= @notes.size <= longest_melody
  // The tune contains the leap that it was composed to practice.
  claim 1 <= @landing < @notes.size and @notes[@landing] - @notes[@landing - 1] == @leap
  // From the first time that a 3rd or wider comes, the tune keeps off the bar at the end of the row
  // that it leaps away from.
  claim every at in 1..@notes.size {
    if @leap.abs() >= 2 and @notes[at] - @notes[at - 1] == @leap {
      every later in at..@notes.size {
        @notes[later] != (if @leap > 0 { 0 } else { top_note })
      }
    }
  }

pub fn compose(leap: Leap, length: Length, edit rng: random.Rng) -> Tune {
  claim result.leap == leap and result.notes.size == length
  claim never panics

  // At least one note follows the leap, to show whether a listener who missed it carried on.
  landing = rng.between(1, length - 2)
  var best = sketch(leap, length, landing, edit rng)
  for _ in 1..sketch_count {
    rival = sketch(leap, length, landing, edit rng)
    if awkwardness(rival.notes) < awkwardness(best.notes) { best = rival }
  }

  best
}

// Places the leap first, and then wanders outward from its two ends.
fn sketch(leap: Leap, length: Length, landing: Int, edit rng: random.Rng) -> Tune {
  require 1 <= landing < length

  takeoff = rng.between(max(0, -leap), min(top_note, top_note - leap))
  var notes: List<Note> = [Note(takeoff), Note(takeoff + leap)]

  // Someone who shrinks a 3rd or wider carries on a note nearer to one end of the row. So that leap
  // comes no earlier than `landing`, and after it that end is kept spare.
  needs_room = leap.abs() >= 2
  for _ in 1..landing {
    early_takeoff = if needs_room { Note.of(notes[0] - leap) } else { none }
    notes.insert(0, neighbor_except(early_takeoff, notes[0], edit rng))
  }

  spare: Note? = if not needs_room { none } else if leap > 0 { 0 } else { top_note }
  while notes.size < length {
    notes.push(neighbor_except(spare, notes[notes.size - 1], edit rng))
  }

  Tune { notes, leap, landing }
}

// In place of the note that's barred, this takes a step toward the middle of the row.
fn neighbor_except(barred: Note?, note: Note, edit rng: random.Rng) -> Note {
  next = neighbor(note, edit rng)
  if next != barred { next } else if note <= top_note / 2 { note + 1 } else { note - 1 }
}

// Mostly steps and thirds, so that the leap to practice stands out.
fn neighbor(note: Note, edit rng: random.Rng) -> Note {
  size = match rng.below(20) {
    0..=10 => 1
    11..=16 => 2
    17..=18 => 3
    else => 4
  }

  can_rise = note + size <= top_note
  can_fall = note - size >= 0
  if can_rise and (not can_fall or rng.chance(0.5)) { Note(note + size) } else { Note(note - size) }
}

// Counts how far a melody strays from the habits of folk tunes and hymns.
fn awkwardness(notes: [Note]) -> Int {
  [first, .., last] = notes else return 0
  opening = if is_restful(first) { 0 } else { 3 }
  ending = if last is 0 | 7 { 0 } else if is_restful(last) { 1 } else { 4 }
  var faults = opening + ending
  for i in 1..notes.size {
    if is_tritone(notes[i - 1], notes[i]) { faults += 6 }
    if i >= 2 and is_lunge(notes[i - 2], notes[i - 1], notes[i]) { faults += 2 }
    is_trill = i >= 3 and notes[i] == notes[i - 2] and notes[i - 1] == notes[i - 3]
    if is_trill { faults += 3 }
  }

  faults
}

// These are the notes of the key's own chord: do, mi and sol.
fn is_restful(note: Note) -> Bool { note is 0 | 2 | 4 | 7 }

fn is_tritone(from: Note, to: Note) -> Bool {
  (scale.semitones_above_do(from) - scale.semitones_above_do(to)).abs() == 6
}

// After a wide leap, a singer expects to turn back.
fn is_lunge(first: Note, second: Note, third: Note) -> Bool {
  (second - first).abs() >= 3 and (second > first) == (third > second)
}
