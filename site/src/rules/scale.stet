// The row of notes that the page shows, and the leaps between them.

pub const top_note = 7
pub const shortest_melody = 3
pub const longest_melody = 12

// A place on the row, which is one octave of a major scale: 0 is do, and 7 is the do above it.
pub type Note = Int where 0 <= it <= top_note

// A move along the row, counted in notes. Upward is positive, so 4 is a fifth up and -1 is a second
// down. A step is just the smallest leap.
pub type Leap = Int where -top_note <= it <= top_note and it != 0

// How far one note of the row is above another. Unlike a leap it may be 0, as for a repeated note.
pub type Distance = Int where -top_note <= it <= top_note

pub type Length = Int where shortest_melody <= it <= longest_melody

// Every leap that fits on the row, from an octave down to an octave up.
pub const leaps: List<Leap> = [-7, -6, -5, -4, -3, -2, -1, 1, 2, 3, 4, 5, 6, 7]

// The row has a do at each end.
pub fn is_do(note: Note) -> Bool { note == 0 or note == top_note }

pub table semitones_above_do(note: Note) -> Int {
  0 => 0
  1 => 2
  2 => 4
  3 => 5
  4 => 7
  5 => 9
  6 => 11
  7 => 12
}

// `do_pitch` is a MIDI number, in which middle C is 60 and each semitone adds one.
pub table Key | do_pitch: Int | letters: [Str; 8] {
  a           | 57            | ["A", "B", "C♯", "D", "E", "F♯", "G♯", "A′"]
  b_flat      | 58            | ["B♭", "C", "D", "E♭", "F", "G", "A", "B♭′"]
  c           | 60            | ["C", "D", "E", "F", "G", "A", "B", "C′"]
  d           | 62            | ["D", "E", "F♯", "G", "A", "B", "C♯", "D′"]
  e_flat      | 63            | ["E♭", "F", "G", "A♭", "B♭", "C", "D", "E♭′"]
  f           | 65            | ["F", "G", "A", "B♭", "C", "D", "E", "F′"]
  g           | 67            | ["G", "A", "B", "C", "D", "E", "F♯", "G′"]
}

pub fn Key.pitch(self, note: Note) -> Int { @do_pitch + semitones_above_do(note) }

pub table Naming | label: Str {
  syllables      | "do re mi"
  numbers        | "1 2 3"
  letters        | "C D E, in the tune's key"
}

const syllables = ["do", "re", "mi", "fa", "sol", "la", "ti", "do′"]

// Calls the notes by name, in one key and one style.
pub data Names { naming: Naming, key: Key }

pub fn Names.of(self, note: Note) -> Text {
  match @naming {
    :syllables => syllables[note]
    :numbers => "{note + 1}"
    :letters => @key.letters[note]
  }
}

pub fn Key.title(self) -> Text { "{Names { naming: :letters, key: self }.of(0)} major" }
