// Lines an answer up with the melody, by both pitch and leap. A written note is in order if it has
// the right pitch, or if it's the right leap from the note before it. In an answer, none is a
// blank, which she left for a note that she'd lost.
//
// This file only chooses among three readings, which are in alignment/. It takes the cheapest,
// unless the rule for padding or the rule for shrinking applies, in that order.
import ./alignment/padding { read_if_padded }
import ./alignment/search { read_cheapest }
import ./alignment/shrinking { only_shrinks, read_if_shrunk, read_note_for_note }
import ./alignment/specs {
  adds_up, answer_in, has_real_leaps, has_unbroken_leaps, is_marked_as_padded, is_padded, slips,
}
import ./column { Column, most_notes, slips_in }
import ./scale { Note }

must not panic

pub fn align(melody: [Note], answer: [Note?]) -> List<Column> {
  proved require melody.size <= most_notes and answer.size <= most_notes
  claim terminates

  // Every note that was played or written is in a column, in its order, and so is every blank.
  claim result.filter_map(column => column.played) == melody
  claim answer_in(result) == answer
  claim adds_up(result, melody.size, answer.size) and has_real_leaps(melody, answer, result)
  claim result.any(column => column.has_blank()) == answer.has(none)
  claim has_unbroken_leaps(result)

  // Only two kinds of answer are lined up in any way but the cheapest: one that's padded, if the
  // cheapest has two slips or more, and one that only shrinks, if that adds no slip.
  spec cheapest = read_cheapest(melody, answer)
  claim if slips(cheapest) > 1 and any at in 0..melody.size { is_padded(melody, answer, at) } {
    is_marked_as_padded(result, melody.size)
  } else if only_shrinks(melody, answer)
      and slips(read_note_for_note(melody, answer)) == slips(cheapest) {
    result == read_note_for_note(melody, answer)
  } else {
    result == cheapest
  }

  cheapest_columns = read_cheapest(melody, answer)
  fewest_slips = slips_in(cheapest_columns)
  read_if_padded(melody, answer, fewest_slips)
    else read_if_shrunk(melody, answer, fewest_slips)
    else cheapest_columns
}

pub fn without_blanks(notes: [Note]) -> List<Note?> { notes.map(note => some(note)) }
