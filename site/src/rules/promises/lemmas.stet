// Steps toward the promises. None of them is a promise itself, so a reader can skip this file.
part of promises

// One mistake

proof fn lone_mark_has_one_place(columns: [Column], mark: Mark) {
  require count(columns, mark) == 1
  claim any at in 0..columns.size {
    every i in 0..columns.size { (columns[i].mark == mark) == (i == at) }
  }
}

// With or without blanks, such an answer is read note for note, and just that note is wrong.
proof fn one_wrong_leap_is_one_wrong_note(melody: [Note], notes: [Note], answer: [Note?], at: Int) {
  require melody.size <= longest_melody and has_one_wrong_leap(melody, notes, at)
  require is_blanked(notes, answer) and answer[at - 1] is not none and answer[at] is not none

  spec columns = align(melody, answer)
  spec played = leap_into(melody, at)
  spec written = leap_into(notes, at)
  claim columns.size == melody.size and unpaired(columns) == 0
  claim count(columns, :wrong) == 1 and not columns[at].follows_gap
  claim every i in 0..columns.size {
    (columns[i].mark == :wrong) == (i == at) and columns[i].mark is not :dropped | :extra | :spare
  }

  claim columns[at].leap is some(leap) and leap.played == played and leap.written == written

  // Every note from the wrong leap on is off by the same amount.
  prove every i in 0..melody.size {
    notes[i] - melody[i] == (if i < at { 0 } else { written - played })
  }

  least_cost.cost_of_one_shift(melody, answer, at, written - played)
  prove slips(columns) <= 1

  // A dropped note would need an extra one or a spare blank to make up the length, which costs too
  // much.
  prove unpaired(columns) == 0 and columns.size == melody.size
  prove is_note_for_note(melody, answer, columns)
  prove columns[at].leap is some(leap) and leap.played == played and leap.written == written
  prove columns[at].mark == :wrong
  lone_mark_has_one_place(columns, :wrong)
}

proof fn lone_wrong_note_is_misheard(found: Diagnosis, at: Int) {
  spec columns = found.columns

  require 0 <= at < columns.size and count(columns, :dropped) == 0 and count(columns, :wrong) == 1
  require columns[at].mark == :wrong

  claim any it in found.mistakes {
    it.start == at and it.end == at + 1 and it.kind.cause == :hearing
  }

  prove every it in found.mistakes {
    columns[it.start..it.end].count(column => column.mark is :wrong | :dropped) <= 1
  }
}

proof fn lone_drop_is_only_fault(columns: [Column]) {
  require slips(columns) == 1 and count(columns, :dropped) == 1
  require every column in columns { column.mark is :right | :carried | :dropped }
  claim any at in 0..columns.size { diagnosis.is_only_fault(columns, at) }
}

// In an answer of the right length, a dropped note would need an extra one too.
proof fn lone_slip_is_misheard(melody: [Note], answer: [Note?]) {
  require melody.size <= most_notes and answer.size == melody.size and not answer.has(none)

  spec columns = read_cheapest(melody, answer)
  claim if slips(columns) == 1 { is_one_hearing_mistake(diagnose(melody, answer)) }

  if slips(columns) == 1 {
    prove count(columns, :dropped) == 0 and count(columns, :extra) == 0
    prove count(columns, :wrong) == 1
    lone_mark_has_one_place(columns, :wrong)
    prove every column in columns { not column.follows_gap }
    prove any at in 0..columns.size { diagnosis.is_only_fault(columns, at) }
  }
}

// Padding

proof fn padded_marks_are_two_mistakes(found: Diagnosis, size: Int) {
  require is_marked_as_padded(found.columns, size)
  claim found.mistakes.size == 2 and found.mistakes[1].start == size
  claim found.mistakes[0].kind == :dropped_note and found.mistakes[1].kind == :extra_note

  prove every it in found.mistakes { not it.kind.is_lost_stretch() }
}

// A padded reading has three slips, and the cheapest has no more than that.
proof fn padding_saves_no_slips(melody: [Note], answer: [Note?]) {
  require melody.size <= longest_melody and answer.size <= most_notes
  claim slips(read_cheapest(melody, answer)) <= slips(align(melody, answer))

  prove every gap in 0..melody.size {
    if is_padded(melody, answer, gap) {
      least_cost.least_cost(melody, answer, 0, false) <= 3 * slip_cost
    }
  } by {
    if is_padded(melody, answer, gap) {
      least_cost.cost_of_one_gap(melody, answer[..answer.size - 1], gap, gap + 1, false)
      least_cost.cost_of_padding(melody, answer, 0, false)
    }
  }
}

proof fn longer_answer_has_two_slips(melody: [Note], answer: [Note?]) {
  require melody.size <= most_notes and answer.size <= most_notes

  spec columns = align(melody, answer)
  claim if answer.size > melody.size and not answer.has(none) { slips(columns) >= 2 }

  prove if not answer.has(none) { count(columns, :spare) == 0 }
}

// Shrinking

// The note is in order, or else it's a slip whose leap went the right way and not far enough.
spec fn is_in_order_or_shrunk(column: Column) -> Bool {
  (column.mark is :right | :carried or (column.mark == :wrong and column.leap is not none))
    and if column.leap is some(leap) {
      0 < leap.written <= leap.played or leap.played <= leap.written < 0
    }
}

spec fn is_marked_note_for_note(melody: [Note], notes: [Note], column: Column, at: Int) -> Bool {
  is_in_order_or_shrunk(column)
    and (column.mark == :wrong) == is_note_for_note_slip(melody, notes, at)
}

proof fn shrunk_note_is_so_marked(melody: [Note], notes: [Note], at: Int) {
  require 0 <= at < melody.size <= longest_melody and only_shrinks(melody, notes)

  spec columns = read_note_for_note(melody, without_blanks(notes))
  claim is_marked_note_for_note(melody, notes, columns[at], at)
}

proof fn note_for_note_slips_add_up(melody: [Note], notes: [Note], columns: [Column], end: Int) {
  require 0 <= end <= columns.size
  require every at in 0..end { is_marked_note_for_note(melody, notes, columns[at], at) }
  claim slips(columns[..end])
    == range_list(0, end).count(at => is_note_for_note_slip(melody, notes, at))

  if end > 0 { note_for_note_slips_add_up(melody, notes, columns, end - 1) }
}

// From any place on, the cheapest reading has no more slips than note for note.
proof fn cost_note_for_note(melody: [Note], notes: [Note], from: Int) {
  require 0 <= from <= melody.size and notes.size == melody.size > 0 and notes[0] == melody[0]

  spec shift = if from == 0 { 0 } else { notes[from - 1] - melody[from - 1] }
  spec later = range_list(from, melody.size).count(at => is_note_for_note_slip(melody, notes, at))
  claim least_cost.least_cost(melody[from..], without_blanks(notes)[from..], shift, false)
    <= slip_cost * later + melody.size - from

  decreases melody.size - from

  if from < melody.size { cost_note_for_note(melody, notes, from + 1) }
}

proof fn shrunk_notes_are_misheard(found: Diagnosis) {
  require every column in found.columns { is_in_order_or_shrunk(column) }
  claim every it in found.mistakes { it.kind == :shrunk }
  claim every at in 0..found.columns.size {
    (found.columns[at].mark == :wrong) == any it in found.mistakes { it.start == at }
  }
}

// Right answers and forgotten stretches

// A note is only carried off pitch by an earlier one that was wrong.
proof fn no_fault_keeps_pitch(melody: [Note], answer: [Note?], columns: [Column], at: Int) {
  require is_note_for_note(melody, answer, columns) and 0 <= at < columns.size
  require every column in columns { column.mark is :right | :carried }
  claim answer[at] == melody[at]

  if at > 0 { no_fault_keeps_pitch(melody, answer, columns, at - 1) }
}

// This repeats its caller's claim for any Diagnosis, so that the prover goes by that type's claim
// alone. Without it, the prover also looks into the alignment, and the search is long and may fail.
proof fn lost_stretches_have_lost_shape(found: Diagnosis) {
  claim every it in found.mistakes {
    if it.kind.is_lost_stretch() { has_lost_shape(found.columns, it.start, it.end) }
  }
}
