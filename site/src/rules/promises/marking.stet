// Promises about marking a right answer, a gap, a padded answer and one that only shrinks.
part of promises

// A right answer is never faulted, and a wrong one is never passed.
pub proof fn only_the_melody_has_no_mistakes(melody: [Note], answer: [Note?]) {
  require melody.size <= most_notes and answer.size <= most_notes
  claim diagnose(melody, answer).mistakes.is_empty() == (answer == without_blanks(melody))

  spec columns = align(melody, answer)
  if answer == without_blanks(melody) { least_cost.cost_in_parallel(melody, answer, 0, false) }
  if diagnose(melody, answer).mistakes.is_empty() {
    prove every i in 0..melody.size { answer[i] == melody[i] } by {
      no_fault_keeps_pitch(melody, answer, columns, i)
    }
  }
}

// If one stretch of any length is left out and the rest are written, the rest are right, and all
// that's found is put down to memory.
pub proof fn one_gap_is_only_a_memory_slip(melody: [Note], answer: [Note?], from: Int, to: Int) {
  require melody.size <= most_notes and is_with_gap(melody, answer, from, to)

  spec found = diagnose(melody, answer)
  claim found.mistakes.size > 0 and every it in found.mistakes { it.kind.cause == :memory }
  claim found.columns.count(column => column.mark == :right) == answer.size

  least_cost.cost_of_one_gap(melody, answer, from, to, false)

  // The gap takes the one slip, so no note is wrong.
  prove count(found.columns, :wrong) == 0
  prove every column in found.columns { column.mark != :wrong }
}

// Nothing is called forgotten unless two notes in a row are missing from it, or one of its leaps
// doesn't go the way that the tune did.
pub proof fn a_forgotten_stretch_has_lost_its_shape(melody: [Note], answer: [Note?]) {
  require melody.size <= most_notes and answer.size <= most_notes

  spec found = diagnose(melody, answer)
  claim every it in found.mistakes {
    if it.kind.is_lost_stretch() { has_lost_shape(found.columns, it.start, it.end) }
  }

  lost_stretches_have_lost_shape(found)
}

// If a note is dropped and one is added at the end, just those two are marked and the rest are
// right, unless the answer is the melody after all, or is one hearing mistake.
pub proof fn padding_spoils_no_other_note(melody: [Note], answer: [Note?], at: Int) {
  spec found = diagnose(melody, answer)

  require melody.size <= longest_melody and is_padded(melody, answer, at)
  require answer != without_blanks(melody) and not is_one_hearing_mistake(found)

  claim found.mistakes.size == 2
  claim found.mistakes[0].kind == :dropped_note and found.mistakes[1].kind == :extra_note
  claim found.mistakes[1].start == melody.size
  claim found.columns.count(column => column.mark == :right) == melody.size - 1

  // With no slip it would be the melody, and with one it would be one hearing mistake.
  only_the_melody_has_no_mistakes(melody, answer)
  lone_slip_is_misheard(melody, answer)
  padded_marks_are_two_mistakes(found, melody.size)
}

// An answer that only shrinks is read note for note, and has no mistake but leaps too small, unless
// it's padded or another reading has fewer slips.
pub proof fn shrinking_is_only_leaps_too_small(melody: [Note], notes: [Note]) {
  spec answer = without_blanks(notes)
  spec note_for_note_slips =
    range_list(0, melody.size).count(at => is_note_for_note_slip(melody, notes, at))

  require melody.size <= longest_melody and only_shrinks(melody, notes)
  require every gap in 0..melody.size { not is_padded(melody, answer, gap) }
  require least_cost.least_cost(melody, answer, 0, false) >= slip_cost * note_for_note_slips

  spec found = diagnose(melody, answer)
  claim found.columns.size == melody.size
  claim every it in found.mistakes { it.kind == :shrunk }
  claim every at in 0..melody.size {
    is_note_for_note_slip(melody, notes, at) == any it in found.mistakes { it.start == at }
  }

  spec columns = read_note_for_note(melody, answer)
  prove every at in 0..melody.size { is_marked_note_for_note(melody, notes, columns[at], at) } by {
    shrunk_note_is_so_marked(melody, notes, at)
  }

  note_for_note_slips_add_up(melody, notes, columns, melody.size)
  cost_note_for_note(melody, notes, 0)

  // Note for note ties with the cheapest reading, and so it's the one that's taken.
  prove slips(columns) == slips(read_cheapest(melody, answer))
  prove shrinking.only_shrinks(melody, answer)
  prove found.columns == columns
  shrunk_notes_are_misheard(found)
}

// An answer that's neither padded nor only shrinks is read in the cheapest way.
pub proof fn any_other_answer_is_read_cheaply(melody: [Note], notes: [Note], answer: [Note?]) {
  require melody.size <= most_notes and answer.size <= most_notes and is_blanked(notes, answer)
  require answer.has(none) or not only_shrinks(melody, notes)
  require every gap in 0..melody.size { not is_padded(melody, answer, gap) }
  claim diagnose(melody, answer).columns == read_cheapest(melody, answer)
}
