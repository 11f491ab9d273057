// Lines an answer up with the melody, by both pitch and leap.
//
// A written note is in order if it has the right pitch, or if it's the right leap from the note
// before it. Of all the ways to line the two up, this finds one that needs the fewest slips, and
// among those, one with the fewest notes off pitch. There are two exceptions. An answer that drops
// a note and then fills out the length is read as just that, and one that only shrinks its leaps is
// read note for note if that needs no more slips.
//
// In an answer, none is a blank, which she left for a note that she'd lost. That shows where she
// meant her notes to go, so such an answer's ties go to the places that she chose.
import ./alignment/padding { find_gap, read_as_padded }
import ./alignment/search { read_cheapest }
import ./alignment/shrinking { only_shrinks, read_note_for_note }
import ./alignment/specs {
  adds_up, answer_in, has_real_leaps, has_unbroken_leaps, is_marked_as_padded, is_padded, slips,
}
import ./column { Column, most_notes }
import ./scale { Note }

must not panic

pub fn align(melody: [Note], answer: [Note?]) -> List<Column> {
  proved require melody.size <= most_notes and answer.size <= most_notes
  claim terminates

  // Every note that was played or written is in a column, in its order, and so is every blank.
  claim result.filter_map(column => column.played) == melody
  claim answer_in(result) == answer
  claim adds_up(result, melody.size, answer.size) and has_real_leaps(melody, answer, result)
  claim result.any(column => column.has_blank()) == answer.has(none)
  claim has_unbroken_leaps(result)

  // Only two kinds of answer are lined up in any way but the cheapest: one that's padded, if the
  // cheapest has two slips or more, and one that only shrinks, if that adds no slip.
  spec cheapest = read_cheapest(melody, answer)
  claim if slips(cheapest) > 1 and any at in 0..melody.size { is_padded(melody, answer, at) } {
    is_marked_as_padded(result, melody.size)
  } else if only_shrinks(melody, answer)
      and slips(read_note_for_note(melody, answer)) == slips(cheapest) {
    result == read_note_for_note(melody, answer)
  } else {
    result == cheapest
  }

  columns = read_cheapest(melody, answer)
  fewest_slips = columns.sum(column => column.slips())

  // In an answer of the right length, a lone slip can only be one mistake of hearing.
  if fewest_slips > 1 and find_gap(melody, answer) is some(gap) {
    return read_as_padded(melody, answer, gap)
  }

  // Shrunk leaps can land on the melody's other notes, and those right pitches are only luck.
  if only_shrinks(melody, answer) {
    note_for_note = read_note_for_note(melody, answer)
    if note_for_note.sum(column => column.slips()) == fewest_slips { return note_for_note }
  }

  columns
}

pub fn without_blanks(notes: [Note]) -> List<Note?> { notes.map(note => some(note)) }
