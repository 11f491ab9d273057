// Sketches a tune that starts and ends on do. Wandering would seldom get there, so this draws an
// outline first, and then fills it in with moves that keep the goal in easy reach.
part of composer

const row: List<Note> = [0, 1, 2, 3, 4, 5, 6, 7]

// Where the leap goes in a tune that starts on do, and which do it ends on.
data Outline { landing: Int, takeoff: Note, ending: Note }

fn outlines(leap: Leap, length: Length) -> List<Outline> {
  claim not result.is_empty() and result.all(outline => outline.fits(leap, length))

  var all = List<Outline>()
  for landing in 1..length {
    for takeoff in row {
      all.push(Outline { landing, takeoff, ending: 0 })
      all.push(Outline { landing, takeoff, ending: top_note })
    }
  }

  all.filter(outline => outline.fits(leap, length))
}

fn Outline.fits(self, leap: Leap, length: Length) -> Bool {
  // A short tune has few ways, or none, to climb to a leap down and still have a note after it.
  may_land_last = leap < 0 and length <= 5
  0 <= @takeoff + leap <= top_note
    and is_do(@ending)
    and @ending != spare_bar(leap)
    and (@landing > 1 or (@landing == 1 and @takeoff == 0))
    and (@landing < length - 1
      or (@landing == length - 1 and may_land_last and @takeoff + leap == @ending))
}

// A note after the leap shows whether she carried on. Doing without one counts as much as a 5th.
const strain_of_landing_last = 4

fn Outline.strain(self, leap: Leap, length: Length) -> Int {
  require @fits(leap, length)

  arrival = Note(@takeoff + leap)
  moves_after = length - 1 - @landing
  lead_in = if @landing == 1 { 0 } else { strain_between(0, @takeoff, @landing - 1) }
  way_home = if moves_after == 0 {
    strain_of_landing_last
  } else {
    strain_between(arrival, @ending, moves_after)
  }

  lead_in + way_home + (if is_tritone(@takeoff, arrival) { tolerance } else { 0 })
}

// Walks from do to the leap, and from there to the ending.
fn sketch_on_do(outline: Outline, leap: Leap, length: Length, edit rng: random.Rng) -> Tune {
  require outline.fits(leap, length)

  Outline { landing, takeoff, ending } = outline
  var notes: List<Note> = [0]
  for at in 1..landing - 1 {
    early_landing = if needs_room(leap) { Note.of(notes[at - 1] + leap) } else { none }
    notes.push(next_toward(takeoff, landing - at, early_landing, notes[at - 1], edit rng))
  }

  if landing > 1 { notes.push(takeoff) }
  notes.push(Note(takeoff + leap))
  for at in landing + 1..length - 1 {
    notes.push(next_toward(ending, length - at, spare_bar(leap), notes[at - 1], edit rng))
  }

  if landing < length - 1 { notes.push(ending) }
  Tune { notes, leap, landing }
}

// Makes the first of `moves` moves from `note` to `goal`.
fn next_toward(goal: Note, moves: Int, barred: Note?, note: Note, edit rng: random.Rng) -> Note {
  require 2 <= moves <= longest_melody
  claim result != barred

  options = row.filter(next => next != barred)
  draw(
    options,
    next => strain_between(note, next, 1) + strain_between(next, goal, moves - 1),
    edit rng,
  )
}

// An option with this much more strain than the easiest is never drawn.
const tolerance = 6

// Draws one of the options, and the easier ones more often.
fn draw<T: Copy>(options: [T], strain: fn(T) -> Int, edit rng: random.Rng) -> T {
  require not options.is_empty()

  strains = options.map(strain)
  limit = (strains.min() else never) + rng.below(tolerance)
  easy = options.filter(option => strain(option) <= limit)
  easy[rng.below(easy.size)]
}

// How hard it is to sing from one note to another in this many moves, if they're evenly spread.
fn strain_between(from: Note, to: Note, moves: Int) -> Int {
  require 1 <= moves <= longest_melody

  distance = (to - from).abs()

  // With moves to spare, it steps away and back.
  if moves > 1 and distance <= moves { return 0 }
  (size, wider) = (distance / moves, distance % moves)
  (moves - wider) * strain_of(size) + wider * strain_of(size + 1)
}

// This is so far past `tolerance` that such a move is drawn only if every option has one.
const last_resort = 50

// These give about the same mix of moves as `neighbor`. Like it, they leave out a repeated note and
// anything wider than a 5th, unless there's no other way.
table strain_of(size: Int) -> Int {
  1    => 0
  2    => 1
  3    => 3
  4    => 4
  else => last_resort
}
