// Shrinking: she followed every rise and fall, but made some of the leaps too small.
import ../column { Column, most_notes }
import ../scale { Note }
import ./specs {
  adds_up, answer_in, has_real_leaps, has_unbroken_leaps, is_note_for_note, note_for_note_cursor,
  unpaired,
}
import ./walk { Cursor, leads_to, pair }

must not panic

// Whether the answer has no blank, has the melody's length and first note, and takes each leap the
// melody's way and no further. A repeated note goes neither way.
pub fn only_shrinks(melody: [Note], answer: [Note?]) -> Bool {
  if melody.is_empty() or answer.size != melody.size or answer[0] != melody[0] { return false }
  for at in 1..melody.size {
    (some(from), some(to)) = (answer[at - 1], answer[at]) else return false
    (played, written) = (melody[at] - melody[at - 1], to - from)
    if not (0 < written <= played or played <= written < 0) { return false }
  }

  true
}

pub fn read_note_for_note(melody: [Note], answer: [Note?]) -> List<Column> {
  proved require answer.size == melody.size <= most_notes and not answer.has(none)
  claim result.size == melody.size
    and unpaired(result) == 0
    and is_note_for_note(melody, answer, result)
  claim result.filter_map(column => column.played) == melody
  claim answer_in(result) == answer
  claim adds_up(result, melody.size, answer.size)
  claim has_real_leaps(melody, answer, result) and has_unbroken_leaps(result)

  var cursor = Cursor {}, columns = List<Column>()
  for at in 0..melody.size {
    invariant columns.size == at and cursor == note_for_note_cursor(melody, answer, at)
    invariant unpaired(columns) == 0 and is_note_for_note(melody, answer, columns)
    invariant columns.filter_map(column => column.played) == melody[..at]
    invariant answer_in(columns) == answer[..at]
    invariant adds_up(columns, at, at)
    invariant has_real_leaps(melody, answer, columns) and leads_to(melody, columns, cursor)

    column = pair(melody, answer, cursor)
    cursor = cursor.after(column)
    columns.push(column)
  }

  columns
}
