// Composes a short tune around one leap. It sketches several, and keeps the most singable.
import random
import ./scale { Leap, Length, Note, is_do, longest_melody, shortest_melody, top_note }

// More sketches would make smoother tunes, but the short ones would start to repeat.
const sketch_count = 10

const row: List<Note> = [0, 1, 2, 3, 4, 5, 6, 7]

// Only this file can make a Tune. Its notes are on the row, because their type says so.
pub type Tune {
  pub readonly notes: List<Note>,
  pub readonly leap: Leap,
  // The position of the note that the leap lands on.
  pub readonly landing: Int,
}
  claim shortest_melody <= @notes.size <= longest_melody
  // The tune contains the leap that it was composed to practice.
  claim 1 <= @landing < @notes.size and @notes[@landing] - @notes[@landing - 1] == @leap
  // From the first time that a 3rd or wider comes, the tune keeps off the bar at the end of the row
  // that it leaps away from.
  claim every at in 1..@notes.size {
    if @leap.abs() >= 2 and @notes[at] - @notes[at - 1] == @leap {
      every later in at..@notes.size {
        @notes[later] != (if @leap > 0 { 0 } else { top_note })
      }
    }
  }

pub fn compose(leap: Leap, length: Length, edit rng: random.Rng) -> Tune {
  claim result.leap == leap and result.notes.size == length
  claim never panics

  // At least one note follows the leap, to show whether a listener who missed it carried on.
  landing = rng.between(1, length - 2)
  most_singable(() => sketch(leap, length, landing, edit rng))
}

// Sketches several tunes, and keeps the first of those that are least awkward.
fn most_singable(next_sketch: fn() -> Tune) -> Tune {
  var best = next_sketch()
  for _ in 1..sketch_count {
    rival = next_sketch()
    if awkwardness(rival.notes) < awkwardness(best.notes) { best = rival }
  }

  best
}

// Places the leap first, and then wanders outward from its two ends.
fn sketch(leap: Leap, length: Length, landing: Int, edit rng: random.Rng) -> Tune {
  require 1 <= landing < length

  takeoff = rng.between(max(0, -leap), min(top_note, top_note - leap))
  var notes: List<Note> = [Note(takeoff), Note(takeoff + leap)]
  for _ in 1..landing {
    early_takeoff = if needs_room(leap) { Note.of(notes[0] - leap) } else { none }
    notes.insert(0, neighbor_except(early_takeoff, notes[0], edit rng))
  }

  while notes.size < length {
    notes.push(neighbor_except(spare_bar(leap), notes[notes.size - 1], edit rng))
  }

  Tune { notes, leap, landing }
}

// Someone who shrinks a 3rd or wider carries on a note nearer to one end of the row. So a sketch
// doesn't let such a leap come before its landing, and from there on it keeps off the spare bar.
fn needs_room(leap: Leap) -> Bool { leap.abs() >= 2 }

fn spare_bar(leap: Leap) -> Note? {
  if not needs_room(leap) { none } else if leap > 0 { 0 } else { top_note }
}

// In place of the note that's barred, this takes a step toward the middle of the row.
fn neighbor_except(barred: Note?, note: Note, edit rng: random.Rng) -> Note {
  next = neighbor(note, edit rng)
  if next != barred { next } else if note <= top_note / 2 { note + 1 } else { note - 1 }
}

// Mostly steps and thirds, so that the leap to practice stands out.
fn neighbor(note: Note, edit rng: random.Rng) -> Note {
  size = match rng.below(20) {
    0..=10 => 1
    11..=16 => 2
    17..=18 => 3
    else => 4
  }

  can_rise = note + size <= top_note
  can_fall = note - size >= 0
  if can_rise and (not can_fall or rng.chance(0.5)) { Note(note + size) } else { Note(note - size) }
}

// Where the leap goes in a tune that starts on do, and which do it ends on.
data Outline { landing: Int, takeoff: Note, ending: Note }

pub fn compose_on_do(leap: Leap, length: Length, edit rng: random.Rng) -> Tune {
  claim result.leap == leap and result.notes.size == length
  claim result.notes[0] == 0 and result.notes[length - 1] is 0 | 7
  claim never panics

  outline = draw(outlines(leap, length), it => it.strain(leap, length), edit rng)
  most_singable(() => fill_in(outline, leap, length, edit rng))
}

fn outlines(leap: Leap, length: Length) -> List<Outline> {
  claim not result.is_empty() and result.all(outline => outline.fits(leap, length))

  var all = List<Outline>()
  for landing in 1..length {
    for takeoff in row {
      all.push(Outline { landing, takeoff, ending: 0 })
      all.push(Outline { landing, takeoff, ending: top_note })
    }
  }

  all.filter(outline => outline.fits(leap, length))
}

fn Outline.fits(self, leap: Leap, length: Length) -> Bool {
  // A short tune has few ways, or none, to climb to a leap down and still have a note after it.
  may_land_last = leap < 0 and length <= 5
  0 <= @takeoff + leap <= top_note
    and is_do(@ending)
    and @ending != spare_bar(leap)
    and (@landing > 1 or (@landing == 1 and @takeoff == 0))
    and (@landing < length - 1
      or (@landing == length - 1 and may_land_last and @takeoff + leap == @ending))
}

// A note after the leap shows whether she carried on. Doing without one counts as much as a 5th.
const strain_of_landing_last = 4

fn Outline.strain(self, leap: Leap, length: Length) -> Int {
  require @fits(leap, length)

  arrival = Note(@takeoff + leap)
  moves_after = length - 1 - @landing
  lead_in = if @landing == 1 { 0 } else { strain_between(0, @takeoff, @landing - 1) }
  way_home = if moves_after == 0 {
    strain_of_landing_last
  } else {
    strain_between(arrival, @ending, moves_after)
  }

  lead_in + way_home + (if is_tritone(@takeoff, arrival) { tolerance } else { 0 })
}

// Walks from do to the leap, and from there to the ending.
fn fill_in(outline: Outline, leap: Leap, length: Length, edit rng: random.Rng) -> Tune {
  require outline.fits(leap, length)

  Outline { landing, takeoff, ending } = outline
  var notes: List<Note> = [0]
  for at in 1..landing - 1 {
    early_landing = if needs_room(leap) { Note.of(notes[at - 1] + leap) } else { none }
    notes.push(next_toward(takeoff, landing - at, early_landing, notes[at - 1], edit rng))
  }

  if landing > 1 { notes.push(takeoff) }
  notes.push(Note(takeoff + leap))
  for at in landing + 1..length - 1 {
    notes.push(next_toward(ending, length - at, spare_bar(leap), notes[at - 1], edit rng))
  }

  if landing < length - 1 { notes.push(ending) }
  Tune { notes, leap, landing }
}

// Makes the first of `moves` moves from `note` to `goal`.
fn next_toward(goal: Note, moves: Int, barred: Note?, note: Note, edit rng: random.Rng) -> Note {
  require 2 <= moves <= longest_melody
  claim result != barred

  options = row.filter(next => next != barred)
  draw(
    options,
    next => strain_between(note, next, 1) + strain_between(next, goal, moves - 1),
    edit rng,
  )
}

// An option with this much more strain than the easiest is never drawn.
const tolerance = 6

// Draws one of the options, and the easier ones more often.
fn draw<T: Copy>(options: [T], strain: fn(T) -> Int, edit rng: random.Rng) -> T {
  require not options.is_empty()

  strains = options.map(strain)
  limit = (strains.min() else never) + rng.below(tolerance)
  easy = options.filter(option => strain(option) <= limit)
  easy[rng.below(easy.size)]
}

// How hard it is to sing from one note to another in this many moves, if they're evenly spread.
fn strain_between(from: Note, to: Note, moves: Int) -> Int {
  require 1 <= moves <= longest_melody

  distance = (to - from).abs()

  // With moves to spare, it steps away and back.
  if moves > 1 and distance <= moves { return 0 }
  (size, wider) = (distance / moves, distance % moves)
  (moves - wider) * strain_of(size) + wider * strain_of(size + 1)
}

// This is so far past `tolerance` that such a move is drawn only if every option has one.
const last_resort = 50

// These give about the same mix of moves as `neighbor`. Like it, they leave out a repeated note and
// anything wider than a 5th, unless there's no other way.
table strain_of(size: Int) -> Int {
  1    => 0
  2    => 1
  3    => 3
  4    => 4
  else => last_resort
}

// Counts how far a melody strays from the habits of folk tunes and hymns.
fn awkwardness(notes: [Note]) -> Int {
  [first, .., last] = notes else return 0
  opening = if is_restful(first) { 0 } else { 3 }
  ending = if is_do(last) { 0 } else if is_restful(last) { 1 } else { 4 }
  var faults = opening + ending
  for i in 1..notes.size {
    if is_tritone(notes[i - 1], notes[i]) { faults += 6 }
    if i >= 2 and is_lunge(notes[i - 2], notes[i - 1], notes[i]) { faults += 2 }
    is_trill = i >= 3 and notes[i] == notes[i - 2] and notes[i - 1] == notes[i - 3]
    if is_trill { faults += 3 }
  }

  faults
}

// These are the notes of the key's own chord: do, mi and sol.
fn is_restful(note: Note) -> Bool { is_do(note) or note is 2 | 4 }

fn is_tritone(from: Note, to: Note) -> Bool {
  (scale.semitones_above_do(from) - scale.semitones_above_do(to)).abs() == 6
}

// After a wide leap, a singer expects to turn back.
fn is_lunge(first: Note, second: Note, third: Note) -> Bool {
  (second - first).abs() >= 3 and (second > first) == (third > second)
}
