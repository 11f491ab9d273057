// The row of notes that the page shows, and the leaps between them.

pub const top_note = 7
pub const shortest_melody = 3
pub const longest_melody = 12

// A place on the row, which is one octave of a major scale: 0 is do, and 7 is the do above it.
pub type Note = Int where 0 <= it <= top_note

// A move along the row, counted in notes. Upward is positive, so 4 is a fifth up and -1 is a second
// down. A step is just the smallest leap.
pub type Leap = Int where -top_note <= it <= top_note and it != 0

pub type Length = Int where shortest_melody <= it <= longest_melody

// Every leap that fits on the row, from an octave down to an octave up.
pub const leaps: List<Leap> = [-7, -6, -5, -4, -3, -2, -1, 1, 2, 3, 4, 5, 6, 7]

pub table semitones_above_do(note: Note) -> Int {
  0 => 0
  1 => 2
  2 => 4
  3 => 5
  4 => 7
  5 => 9
  6 => 11
  7 => 12
}
