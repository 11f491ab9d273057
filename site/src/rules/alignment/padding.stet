// Padding: she dropped a note, and then added one at the end to fill out the length.
import ../alignment { without_blanks }
import ../column { Column, most_notes }
import ../scale { Note }
import ./specs { count, is_marked_as_padded, is_padded, is_reading }
import ./walk { Walk, add, drop, pair }

must not panic

// Marks just those two notes, even if another reading would cost less.
pub fn read_if_padded(melody: [Note], answer: [Note?], fewest_slips: Int) -> List<Column>? {
  proved require melody.size <= most_notes

  // In an answer of the right length, a lone slip can only be one mistake of hearing.
  if fewest_slips <= 1 { return none }
  read_as_padded(melody, answer, try find_gap(melody, answer))
}

// Says which note was left out, if the answer has all the others and then one more.
fn find_gap(melody: [Note], answer: [Note?]) -> Int? {
  claim if result is some(gap) {
    is_padded(melody, answer, gap)
  } else {
    every at in 0..melody.size { not is_padded(melody, answer, at) }
  }

  if answer.size != melody.size or answer.has(none) { return none }
  right = without_blanks(melody)
  for gap in 0..melody.size {
    if answer[..gap] == right[..gap] and answer[gap..answer.size - 1] == right[gap + 1..] {
      return gap
    }
  }

  none
}

fn read_as_padded(melody: [Note], answer: [Note?], gap: Int) -> List<Column> {
  proved require melody.size <= most_notes and is_padded(melody, answer, gap)
  claim is_reading(melody, answer, result) and is_marked_as_padded(result, melody.size)

  var walk = Walk(melody, answer)
  for at in 0..melody.size {
    invariant walk.melody == melody and walk.answer == answer and walk.columns.size == at
    invariant walk.cursor.played == at and walk.cursor.shift == 0
    invariant walk.cursor.written == (if at > gap { at - 1 } else { at })
    invariant every i in 0..at {
      walk.columns[i].mark == (if i == gap { :dropped } else { :right })
    }

    invariant if at > gap { not walk.columns[gap].follows_gap }
    invariant count(walk.columns, :right) == walk.cursor.written

    walk.step(if at == gap { drop(melody, walk.cursor) } else { pair(melody, answer, walk.cursor) })
  }

  walk.step(add(answer, walk.cursor))
  walk.finish()
}
