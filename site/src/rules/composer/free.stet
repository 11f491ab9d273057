// Sketches a tune that may start and end on any note.
part of composer

// Places the leap first, and then wanders outward from its two ends.
fn sketch_freely(leap: Leap, length: Length, landing: Int, edit rng: random.Rng) -> Tune {
  require 1 <= landing < length

  takeoff = rng.between(max(0, -leap), min(top_note, top_note - leap))
  var notes: List<Note> = [Note(takeoff), Note(takeoff + leap)]
  for _ in 1..landing {
    early_takeoff = if needs_room(leap) { Note.of(notes[0] - leap) } else { none }
    notes.insert(0, neighbor_except(early_takeoff, notes[0], edit rng))
  }

  while notes.size < length {
    notes.push(neighbor_except(spare_bar(leap), notes[notes.size - 1], edit rng))
  }

  Tune { notes, leap, landing }
}

// In place of the note that's barred, this takes a step toward the middle of the row.
fn neighbor_except(barred: Note?, note: Note, edit rng: random.Rng) -> Note {
  next = neighbor(note, edit rng)
  if next != barred { next } else if note <= top_note / 2 { note + 1 } else { note - 1 }
}

// Mostly steps and thirds, so that the leap to practice stands out.
fn neighbor(note: Note, edit rng: random.Rng) -> Note {
  size = match rng.below(20) {
    0..=10 => 1
    11..=16 => 2
    17..=18 => 3
    else => 4
  }

  can_rise = note + size <= top_note
  can_fall = note - size >= 0
  if can_rise and (not can_fall or rng.chance(0.5)) { Note(note + size) } else { Note(note - size) }
}
