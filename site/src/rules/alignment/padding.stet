// Padding: she dropped a note, and then added one at the end to fill out the length.
import ../alignment { without_blanks }
import ../column { Column, most_notes }
import ../scale { Note }
import ./specs {
  adds_up, answer_in, count, has_real_leaps, has_unbroken_leaps, is_marked_as_padded, is_padded,
}
import ./walk { Cursor, add, drop, leads_to, pair }

must not panic

// Says which note was left out, if the answer has all the others and then one more.
pub fn find_gap(melody: [Note], answer: [Note?]) -> Int? {
  claim if result is some(gap) {
    is_padded(melody, answer, gap)
  } else {
    every at in 0..melody.size { not is_padded(melody, answer, at) }
  }

  if answer.size != melody.size or answer.has(none) { return none }
  right = without_blanks(melody)
  for gap in 0..melody.size {
    if answer[..gap] == right[..gap] and answer[gap..answer.size - 1] == right[gap + 1..] {
      return gap
    }
  }

  none
}

pub fn read_as_padded(melody: [Note], answer: [Note?], gap: Int) -> List<Column> {
  proved require melody.size <= most_notes and is_padded(melody, answer, gap)
  claim result.filter_map(column => column.played) == melody
  claim answer_in(result) == answer
  claim adds_up(result, melody.size, answer.size) and is_marked_as_padded(result, melody.size)
  claim has_real_leaps(melody, answer, result) and has_unbroken_leaps(result)

  var cursor = Cursor {}, columns = List<Column>()
  for at in 0..melody.size {
    invariant columns.size == at and cursor.played == at and cursor.shift == 0
    invariant cursor.written == (if at > gap { at - 1 } else { at })
    invariant cursor.follows_gap == (at == gap + 1) and not cursor.follows_blank
    invariant columns.filter_map(column => column.played) == melody[..at]
    invariant answer_in(columns) == answer[..cursor.written]
    invariant every i in 0..at {
      columns[i].mark == (if i == gap { :dropped } else { :right })
    }

    invariant if at > gap { not columns[gap].follows_gap }
    invariant adds_up(columns, at, cursor.written) and count(columns, :right) == cursor.written
    invariant has_real_leaps(melody, answer, columns) and leads_to(melody, columns, cursor)

    column = if at == gap { drop(melody, cursor) } else { pair(melody, answer, cursor) }
    cursor = cursor.after(column)
    columns.push(column)
  }

  columns.push(add(answer, cursor))
  columns
}
