// Works out what to sound and when, for a key, a tune or a part of one.
import ./alignment { without_blanks }
import ./column { Column }
import ./diagnosis { Diagnosis, Mistake }
import ./scale { Key, Note }

must not panic

pub table Tempo | label: Str | beat: Duration {
  slow          | "Slow"     | 900ms
  steady        | "Steady"   | 620ms
  quick         | "Quick"    | 420ms
}

// What the page lights up during a beat. A note is known by its place in the tune or the answer.
pub type Cue = key | rest | played(Int) | written(Int) | pressed(Note)

// A MIDI number, in which middle C is 60.
pub type Pitch = Int where 0 <= it <= 127

// Some pitches that sound together. With none, it's a rest.
pub data Beat { pitches: List<Pitch>, length: Duration, cue: Cue }

pub fn rest(length: Duration) -> Beat { Beat { pitches: [], length, cue: :rest } }

// The chords I, IV, V and I, and then do by itself, so that the listener knows where home is.
pub fn cadence(key: Key) -> List<Beat> {
  [
    chord(key, [-12, 0, 4, 7], 450ms),
    chord(key, [-7, 0, 5, 9], 450ms),
    chord(key, [-5, -1, 2, 7], 450ms),
    chord(key, [-12, 0, 4, 7], 750ms),
    chord(key, [0], 700ms),
  ]
}

// How many semitones a note of a chord is above do.
type Offset = Int where -12 <= it <= 12

fn chord(key: Key, semitones: [Offset], length: Duration) -> Beat {
  Beat { pitches: semitones.map(above_do => key.do_pitch + above_do), length, cue: :key }
}

pub fn single(key: Key, note: Note) -> Beat {
  Beat { pitches: [key.pitch(note)], length: 500ms, cue: :pressed(note) }
}

pub type Voice = played | written

// Whether the voice has a note or a blank in this column.
pub fn Voice.is_in(self, column: Column) -> Bool {
  if self == :played { column.played is not none } else { column.mark != :dropped }
}

pub fn Voice.note_in(self, column: Column) -> Note? {
  if self == :played { column.played } else { column.written }
}

pub fn phrase(key: Key, tempo: Tempo, voice: Voice, notes: [Note?]) -> List<Beat> {
  // Each note sounds alone and in its turn, for one beat, and a blank is silent for as long.
  claim result.size == notes.size
  claim every i, beat in result {
    beat.length == tempo.beat
      and if notes[i] is some(note) {
        beat.pitches == [key.pitch(note)]
      } else {
        beat.pitches.is_empty()
      }
  }

  List.filled_by(notes.size, i => Beat {
    pitches: if notes[i] is some(note) { [key.pitch(note)] } else { [] },
    length: tempo.beat,
    cue: if voice == :played { :played(i) } else { :written(i) },
  })
}

pub fn tune(key: Key, tempo: Tempo, notes: [Note]) -> List<Beat> {
  phrase(key, tempo, :played, without_blanks(notes))
}

// Plays the place of a mistake as it was in the tune, and then as it was written. A misheard leap
// is just its two notes, and anything else has a note of context on each side.
pub fn contrast(key: Key, tempo: Tempo, found: Diagnosis, mistake: Mistake) -> List<Beat> {
  proved require found.mistakes.has(mistake)

  columns = found.columns
  start = columns[..mistake.start].find_last_where(column => column.played is not none) else 0
  is_leap = mistake.kind.cause == :hearing and mistake.kind != :wrong_entry
  end = if is_leap { mistake.end } else { min(mistake.end + 1, columns.size) }
  played = excerpt(key, tempo, :played, columns, start, end)
  written = excerpt(key, tempo, :written, columns, start, end)
  played + [rest(tempo.beat)] + written
}

fn excerpt(
  key: Key,
  tempo: Tempo,
  voice: Voice,
  columns: [Column],
  start: Int,
  end: Int,
) -> List<Beat> {
  require 0 <= start <= end <= columns.size

  skipped = columns[..start].count(column => voice.is_in(column))
  sounded = columns[..end].filter(column => voice.is_in(column))
  phrase(key, tempo, voice, sounded.map(column => voice.note_in(column)))[skipped..]
}

pub fn frequency(pitch: Pitch) -> F64 { 440.0 * (2.0).pow(F64(pitch - 69) / 12.0) }
