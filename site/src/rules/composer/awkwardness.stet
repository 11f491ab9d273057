// Judges how singable a sketch is.
part of composer

// Counts how far a melody strays from the habits of folk tunes and hymns.
fn awkwardness(notes: [Note]) -> Int {
  [first, .., last] = notes else return 0
  opening = if is_restful(first) { 0 } else { 3 }
  ending = if is_do(last) { 0 } else if is_restful(last) { 1 } else { 4 }
  var faults = opening + ending
  for i in 1..notes.size {
    if is_tritone(notes[i - 1], notes[i]) { faults += 6 }
    if i >= 2 and is_lunge(notes[i - 2], notes[i - 1], notes[i]) { faults += 2 }
    is_trill = i >= 3 and notes[i] == notes[i - 2] and notes[i - 1] == notes[i - 3]
    if is_trill { faults += 3 }
  }

  faults
}

// These are the notes of the key's own chord: do, mi and sol.
fn is_restful(note: Note) -> Bool { is_do(note) or note is 2 | 4 }

fn is_tritone(from: Note, to: Note) -> Bool {
  (scale.semitones_above_do(from) - scale.semitones_above_do(to)).abs() == 6
}

// After a wide leap, a singer expects to turn back.
fn is_lunge(first: Note, second: Note, third: Note) -> Bool {
  (second - first).abs() >= 3 and (second > first) == (third > second)
}
