// Shrinking: she followed every rise and fall, but made some of the leaps too small.
import ../column { Column, most_notes, slips_in }
import ../scale { Note }
import ./specs { is_note_for_note, is_reading, unpaired }
import ./walk { Walk, pair }

must not panic

// Shrunk leaps can land on the melody's other notes, and those right pitches are only luck. So such
// an answer is read note for note, unless that takes more slips.
pub fn read_if_shrunk(melody: [Note], answer: [Note?], fewest_slips: Int) -> List<Column>? {
  proved require melody.size <= most_notes

  if not only_shrinks(melody, answer) { return none }
  columns = read_note_for_note(melody, answer)
  if slips_in(columns) == fewest_slips { columns } else { none }
}

// Whether the answer has no blank, has the melody's length and first note, and takes each leap the
// melody's way and no further. A repeated note goes neither way.
pub fn only_shrinks(melody: [Note], answer: [Note?]) -> Bool {
  if melody.is_empty() or answer.size != melody.size or answer[0] != melody[0] { return false }
  for at in 1..melody.size {
    (some(from), some(to)) = (answer[at - 1], answer[at]) else return false
    (played, written) = (melody[at] - melody[at - 1], to - from)
    if not (0 < written <= played or played <= written < 0) { return false }
  }

  true
}

pub fn read_note_for_note(melody: [Note], answer: [Note?]) -> List<Column> {
  proved require answer.size == melody.size <= most_notes and not answer.has(none)
  claim is_reading(melody, answer, result)
  claim result.size == melody.size and unpaired(result) == 0
  claim is_note_for_note(melody, answer, result)

  var walk = Walk(melody, answer)
  for at in 0..melody.size {
    invariant walk.columns.size == at and unpaired(walk.columns) == 0

    walk.step(pair(melody, answer, walk.cursor))
  }

  walk.finish()
}
