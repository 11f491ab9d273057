// What the page promises about its marking and its tunes, proved for every melody and every answer.
import ./alignment { align, without_blanks }
import ./alignment/search { read_cheapest }
import ./alignment/shrinking { read_note_for_note }
import ./alignment/specs {
  count, has_leap, has_written_leap, is_marked_as_padded, is_note_for_note, is_padded,
  is_unbroken_leap, slips, unpaired,
}
import ./column { Column, Mark, most_notes, slip_cost }
import ./composer { Tune }
import ./diagnosis { Diagnosis, Kind, diagnose }
import ./least_cost { is_with_gap }
import ./progress { Attempt, Progress }
import ./scale { Leap, Note, longest_melody, shortest_melody, top_note }

spec fn leap_into(notes: [Note], at: Int) -> Int {
  require 1 <= at < notes.size

  notes[at] - notes[at - 1]
}

// The first note is right, and so is every leap but the one into `at`.
spec fn has_one_wrong_leap(melody: [Note], answer: [Note], at: Int) -> Bool {
  answer.size == melody.size
    and 1 <= at < melody.size
    and answer[0] == melody[0]
    and every i in 1..melody.size { (leap_into(answer, i) != leap_into(melody, i)) == (i == at) }
}

// The three ways to miss a leap. This checks `diagnosis.kind_of`, and so doesn't call it.
spec fn names_the_miss(kind: Kind, played: Int, written: Int) -> Bool {
  (kind == :wrong_direction) == (played * written < 0)
    and (kind == :shrunk) == (played * written >= 0 and written.abs() < played.abs())
    and (kind == :stretched) == (played * written >= 0 and written.abs() > played.abs())
}

// One wrong leap followed by correct leaps is one hearing mistake, in that place and of that kind.
pub proof fn one_wrong_leap_is_one_mistake(melody: [Note], answer: [Note], at: Int) {
  require melody.size <= longest_melody and has_one_wrong_leap(melody, answer, at)

  spec columns = align(melody, without_blanks(answer))
  spec mistakes = diagnose(melody, without_blanks(answer)).mistakes
  spec played = leap_into(melody, at)
  spec written = leap_into(answer, at)
  claim mistakes.size == 1 and mistakes[0].kind.cause == :hearing
  claim mistakes[0].start == at and mistakes[0].end == at + 1
  claim names_the_miss(mistakes[0].kind, played, written)
  claim columns[at].leap?.played == played

  one_wrong_leap_is_one_wrong_note(melody, answer, without_blanks(answer), at)
  prove every column in columns { not column.has_blank() }
  prove diagnosis.is_only_fault(columns, at)
}

proof fn one_wrong_leap_is_one_wrong_note(melody: [Note], notes: [Note], answer: [Note?], at: Int) {
  require melody.size <= longest_melody and has_one_wrong_leap(melody, notes, at)
  require is_blanked(notes, answer) and answer[at - 1] is not none and answer[at] is not none

  spec columns = align(melody, answer)
  spec played = leap_into(melody, at)
  spec written = leap_into(notes, at)
  claim columns.size == melody.size and unpaired(columns) == 0
  claim count(columns, :wrong) == 1 and not columns[at].follows_gap
  claim every i in 0..columns.size {
    (columns[i].mark == :wrong) == (i == at) and columns[i].mark is not :dropped | :extra | :spare
  }

  claim columns[at].leap is some(leap) and leap.played == played and leap.written == written

  // Every note from the wrong leap on is off by the same amount.
  prove every i in 0..melody.size {
    notes[i] - melody[i] == (if i < at { 0 } else { written - played })
  }

  least_cost.cost_of_one_shift(melody, answer, at, written - played)
  prove slips(columns) <= 1

  // A dropped note would need an extra one or a spare blank to make up the length, which costs too
  // much.
  prove unpaired(columns) == 0 and columns.size == melody.size
  prove is_note_for_note(melody, answer, columns)
  prove columns[at].leap is some(leap) and leap.played == played and leap.written == written
  prove columns[at].mark == :wrong
  lone_mark_has_one_place(columns, :wrong)
}

// The first note is right, and each leap goes the tune's way and is no bigger.
spec fn only_shrinks(melody: [Note], answer: [Note]) -> Bool {
  answer.size == melody.size > 0 and answer[0] == melody[0] and every i in 1..melody.size {
    (played, written) = (leap_into(melody, i), leap_into(answer, i))
    0 < written <= played or played <= written < 0
  }
}

// Note for note, a wrong leap is a slip unless it lands on the right pitch.
spec fn is_note_for_note_slip(melody: [Note], answer: [Note], at: Int) -> Bool {
  1 <= at < min(melody.size, answer.size)
    and answer[at] != melody[at]
    and leap_into(answer, at) != leap_into(melody, at)
}

// An answer that only shrinks is read note for note, and has no mistake but leaps too small, unless
// it's padded or another reading has fewer slips.
pub proof fn shrinking_is_only_leaps_too_small(melody: [Note], notes: [Note]) {
  spec answer = without_blanks(notes)
  spec note_for_note_slips =
    range_list(0, melody.size).count(at => is_note_for_note_slip(melody, notes, at))

  require melody.size <= longest_melody and only_shrinks(melody, notes)
  require every gap in 0..melody.size { not is_padded(melody, answer, gap) }
  require least_cost.least_cost(melody, answer, 0, false) >= slip_cost * note_for_note_slips

  spec found = diagnose(melody, answer)
  claim found.columns.size == melody.size
  claim every it in found.mistakes { it.kind == :shrunk }
  claim every at in 0..melody.size {
    is_note_for_note_slip(melody, notes, at) == any it in found.mistakes { it.start == at }
  }

  spec columns = read_note_for_note(melody, answer)
  prove every at in 0..melody.size { is_marked_note_for_note(melody, notes, columns[at], at) } by {
    shrunk_note_is_so_marked(melody, notes, at)
  }

  note_for_note_slips_add_up(melody, notes, columns, melody.size)
  cost_note_for_note(melody, notes, 0)

  // Note for note ties with the cheapest reading, and so it's the one that's taken.
  prove slips(columns) == slips(read_cheapest(melody, answer))
  prove shrinking.only_shrinks(melody, answer)
  prove found.columns == columns
  shrunk_notes_are_misheard(found)
}

// The note is in order, or else it's a slip whose leap went the right way and not far enough.
spec fn is_in_order_or_shrunk(column: Column) -> Bool {
  (column.mark is :right | :carried or (column.mark == :wrong and column.leap is not none))
    and if column.leap is some(leap) {
      0 < leap.written <= leap.played or leap.played <= leap.written < 0
    }
}

spec fn is_marked_note_for_note(melody: [Note], notes: [Note], column: Column, at: Int) -> Bool {
  is_in_order_or_shrunk(column)
    and (column.mark == :wrong) == is_note_for_note_slip(melody, notes, at)
}

proof fn shrunk_note_is_so_marked(melody: [Note], notes: [Note], at: Int) {
  require 0 <= at < melody.size <= longest_melody and only_shrinks(melody, notes)

  spec columns = read_note_for_note(melody, without_blanks(notes))
  claim is_marked_note_for_note(melody, notes, columns[at], at)
}

proof fn note_for_note_slips_add_up(melody: [Note], notes: [Note], columns: [Column], end: Int) {
  require 0 <= end <= columns.size
  require every at in 0..end { is_marked_note_for_note(melody, notes, columns[at], at) }
  claim slips(columns[..end])
    == range_list(0, end).count(at => is_note_for_note_slip(melody, notes, at))

  if end > 0 { note_for_note_slips_add_up(melody, notes, columns, end - 1) }
}

// From any place on, the cheapest reading has no more slips than note for note.
proof fn cost_note_for_note(melody: [Note], notes: [Note], from: Int) {
  require 0 <= from <= melody.size and notes.size == melody.size > 0 and notes[0] == melody[0]

  spec shift = if from == 0 { 0 } else { notes[from - 1] - melody[from - 1] }
  spec later = range_list(from, melody.size).count(at => is_note_for_note_slip(melody, notes, at))
  claim least_cost.least_cost(melody[from..], without_blanks(notes)[from..], shift, false)
    <= slip_cost * later + melody.size - from

  decreases melody.size - from

  if from < melody.size { cost_note_for_note(melody, notes, from + 1) }
}

proof fn shrunk_notes_are_misheard(found: Diagnosis) {
  require every column in found.columns { is_in_order_or_shrunk(column) }
  claim every it in found.mistakes { it.kind == :shrunk }
  claim every at in 0..found.columns.size {
    (found.columns[at].mark == :wrong) == any it in found.mistakes { it.start == at }
  }
}

// An answer that's neither padded nor only shrinks is read in the cheapest way.
pub proof fn any_other_answer_is_read_cheaply(melody: [Note], notes: [Note], answer: [Note?]) {
  require melody.size <= most_notes and answer.size <= most_notes and is_blanked(notes, answer)
  require answer.has(none) or not only_shrinks(melody, notes)
  require every gap in 0..melody.size { not is_padded(melody, answer, gap) }
  claim diagnose(melody, answer).columns == read_cheapest(melody, answer)
}

// If a note is dropped and the rest are written, that's the only mistake, and the rest are right.
pub proof fn one_dropped_note_is_one_mistake(melody: [Note], at: Int) {
  require 0 <= at < melody.size <= most_notes

  spec found = diagnose(melody, without_blanks(melody).without(at))
  claim found.mistakes.size == 1 and found.mistakes[0].kind == :dropped_note
  claim found.columns.count(column => column.mark == :right) == melody.size - 1

  least_cost.cost_in_parallel(melody, without_blanks(melody), 0, false)
  least_cost.cost_of_one_drop(melody, without_blanks(melody), at, 0, false)

  // One slip pays for the dropped note, and leaves none for anything else.
  spec columns = found.columns
  prove count(columns, :dropped) == 1
    and count(columns, :wrong) == 0
    and count(columns, :extra) == 0
  lone_drop_is_only_fault(columns)
}

proof fn lone_drop_is_only_fault(columns: [Column]) {
  require slips(columns) == 1 and count(columns, :dropped) == 1
  require every column in columns { column.mark is :right | :carried | :dropped }
  claim any at in 0..columns.size { diagnosis.is_only_fault(columns, at) }

  prove any at in 0..columns.size { columns[at].slips() > 0 }

  lone_mark_has_one_place(columns, :dropped)
}

spec fn is_one_hearing_mistake(found: Diagnosis) -> Bool {
  found.mistakes.size == 1 and found.mistakes[0].kind.cause == :hearing
}

// If a note is dropped and one is added at the end, just those two are marked and the rest are
// right, unless the answer is the melody after all, or is one hearing mistake.
pub proof fn padding_spoils_no_other_note(melody: [Note], answer: [Note?], at: Int) {
  spec found = diagnose(melody, answer)

  require melody.size <= longest_melody and is_padded(melody, answer, at)
  require answer != without_blanks(melody) and not is_one_hearing_mistake(found)

  claim found.mistakes.size == 2
  claim found.mistakes[0].kind == :dropped_note and found.mistakes[1].kind == :extra_note
  claim found.mistakes[1].start == melody.size
  claim found.columns.count(column => column.mark == :right) == melody.size - 1

  // With no slip it would be the melody, and with one it would be one hearing mistake.
  only_the_melody_has_no_mistakes(melody, answer)
  lone_slip_is_misheard(melody, answer)
  padded_marks_are_two_mistakes(found, melody.size)
}

proof fn lone_slip_is_misheard(melody: [Note], answer: [Note?]) {
  require melody.size <= most_notes and answer.size == melody.size and not answer.has(none)

  spec columns = read_cheapest(melody, answer)
  claim if slips(columns) == 1 { is_one_hearing_mistake(diagnose(melody, answer)) }

  if slips(columns) == 1 {
    prove count(columns, :dropped) == 0 and count(columns, :extra) == 0
    prove count(columns, :wrong) == 1
    lone_mark_has_one_place(columns, :wrong)
    prove every column in columns { not column.follows_gap }
    prove any at in 0..columns.size { diagnosis.is_only_fault(columns, at) }
  }
}

proof fn lone_mark_has_one_place(columns: [Column], mark: Mark) {
  require count(columns, mark) == 1
  claim any at in 0..columns.size {
    every i in 0..columns.size { (columns[i].mark == mark) == (i == at) }
  }
}

proof fn padded_marks_are_two_mistakes(found: Diagnosis, size: Int) {
  require is_marked_as_padded(found.columns, size)
  claim found.mistakes.size == 2 and found.mistakes[1].start == size
  claim found.mistakes[0].kind == :dropped_note and found.mistakes[1].kind == :extra_note

  prove every it in found.mistakes { not it.kind.is_lost_stretch() }
}

// If one stretch of any length is left out and the rest are written, the rest are right, and all
// that's found is put down to memory.
pub proof fn one_gap_is_only_a_memory_slip(melody: [Note], answer: [Note?], from: Int, to: Int) {
  require melody.size <= most_notes and is_with_gap(melody, answer, from, to)

  spec found = diagnose(melody, answer)
  claim found.mistakes.size > 0 and every it in found.mistakes { it.kind.cause == :memory }
  claim found.columns.count(column => column.mark == :right) == answer.size

  least_cost.cost_of_one_gap(melody, answer, from, to, false)

  // The gap takes the one slip, so no note is wrong.
  prove count(found.columns, :wrong) == 0
  prove every column in found.columns { column.mark != :wrong }
}

// Whatever else is wrong with an answer, leaving out one more note adds at most one slip. Each note
// that's marked wrong is a slip, so that limits how many a dropped note can spoil. It doesn't say
// which slips they are, and an extra note's two may come back as two wrong notes.
pub proof fn a_dropped_note_adds_at_most_one_slip(melody: [Note], answer: [Note?], at: Int) {
  require melody.size <= longest_melody and 0 <= at < answer.size <= most_notes
  require answer[at] is not none

  spec whole = diagnose(melody, answer).columns
  spec shortened = diagnose(melody, answer.without(at)).columns
  claim slips(shortened) <= slips(whole) + 1
  claim shortened.count(column => column.mark == :wrong) <= slips(whole) + 1

  least_cost.cost_of_one_drop(melody, answer, at, 0, false)
  spec cheapest = read_cheapest(melody, answer)
  prove slips(read_cheapest(melody, answer.without(at))) <= slips(cheapest) + 1

  padding_saves_no_slips(melody, answer)

  // If leaving the note out makes it a padded answer, with three slips, it had an extra note's two.
  longer_answer_has_two_slips(melody, answer)
}

proof fn longer_answer_has_two_slips(melody: [Note], answer: [Note?]) {
  require melody.size <= most_notes and answer.size <= most_notes

  spec columns = align(melody, answer)
  claim if answer.size > melody.size and not answer.has(none) { slips(columns) >= 2 }

  prove if not answer.has(none) { count(columns, :spare) == 0 }
}

proof fn padding_saves_no_slips(melody: [Note], answer: [Note?]) {
  require melody.size <= longest_melody and answer.size <= most_notes
  claim slips(read_cheapest(melody, answer)) <= slips(align(melody, answer))

  prove every gap in 0..melody.size {
    if is_padded(melody, answer, gap) {
      least_cost.least_cost(melody, answer, 0, false) <= 3 * slip_cost
    }
  } by {
    if is_padded(melody, answer, gap) {
      least_cost.cost_of_one_gap(melody, answer[..answer.size - 1], gap, gap + 1, false)
      least_cost.cost_of_padding(melody, answer, 0, false)
    }
  }
}

// Nothing is called forgotten unless two notes in a row are missing from it, or one of its leaps
// doesn't go the way that the tune did.
pub proof fn a_forgotten_stretch_has_lost_its_shape(melody: [Note], answer: [Note?]) {
  require melody.size <= most_notes and answer.size <= most_notes

  spec found = diagnose(melody, answer)
  claim every it in found.mistakes {
    if it.kind.is_lost_stretch() { has_lost_shape(found.columns, it.start, it.end) }
  }

  lost_stretches_have_lost_shape(found)
}

// This repeats its caller's claim for any Diagnosis, so that the prover goes by that type's claim
// alone. Without it, the prover also looks into the alignment, and the search is long and may fail.
proof fn lost_stretches_have_lost_shape(found: Diagnosis) {
  claim every it in found.mistakes {
    if it.kind.is_lost_stretch() { has_lost_shape(found.columns, it.start, it.end) }
  }
}

spec fn has_lost_shape(columns: [Column], start: Int, end: Int) -> Bool {
  require 0 <= start <= end <= columns.size

  (any at in start..end { loses_shape(columns[at]) })
    or (end - start >= 2 and every at in start..end { is_missing(columns[at]) })
}

spec fn is_missing(column: Column) -> Bool { column.played is not none and column.written is none }

spec fn loses_shape(column: Column) -> Bool {
  (column.mark == :dropped and column.follows_gap)
    or (column.leap is some(leap) and leap.played * leap.written <= 0)
}

// A right answer is never faulted, and a wrong one is never passed.
pub proof fn only_the_melody_has_no_mistakes(melody: [Note], answer: [Note?]) {
  require melody.size <= most_notes and answer.size <= most_notes
  claim diagnose(melody, answer).mistakes.is_empty() == (answer == without_blanks(melody))

  spec columns = align(melody, answer)
  if answer == without_blanks(melody) { least_cost.cost_in_parallel(melody, answer, 0, false) }
  if diagnose(melody, answer).mistakes.is_empty() {
    prove every i in 0..melody.size { answer[i] == melody[i] } by {
      no_fault_keeps_pitch(melody, answer, columns, i)
    }
  }
}

proof fn no_fault_keeps_pitch(melody: [Note], answer: [Note?], columns: [Column], at: Int) {
  require is_note_for_note(melody, answer, columns) and 0 <= at < columns.size
  require every column in columns { column.mark is :right | :carried }
  claim answer[at] == melody[at]

  if at > 0 { no_fault_keeps_pitch(melody, answer, columns, at - 1) }
}

// If she writes the practiced 3rd or wider one note too small, at any place where it comes, there's
// a bar for every note that she carries on to.
pub proof fn a_shrunk_leap_has_room_to_carry_on(tune: Tune, at: Int) {
  require tune.leap.abs() >= 2
    and 1 <= at < tune.notes.size
    and leap_into(tune.notes, at) == tune.leap

  spec written = if tune.leap > 0 { tune.leap - 1 } else { tune.leap + 1 }
  claim every later in at..tune.notes.size {
    0 <= tune.notes[at - 1] + written + (tune.notes[later] - tune.notes[at]) <= top_note
  }
}

spec fn can_count_another(progress: Progress) -> Bool { progress.tunes_done() < Int.max_value() }

fn after(take progress: Progress, attempt: Attempt) -> Progress {
  proved require can_count_another(progress)

  // `must not panic` in alignment.stet rules out the deep recursion, which a claim can't.
  claim never panics except ["deep recursion"]

  var later = progress
  later.record(attempt)
  later
}

// Whatever she did before, one wrong leap is held against that leap, and not against any other leap
// or against her memory.
pub proof fn one_wrong_leap_blames_only_that_leap(
  before: Progress,
  attempt: Attempt,
  notes: [Note],
  at: Int,
) {
  require can_count_another(before) and attempt.answer == without_blanks(notes)
  require has_one_wrong_leap(attempt.melody, notes, at)

  spec later = after(before, attempt)
  claim every leap: Leap {
    if leap == leap_into(attempt.melody, at) {
      later.ear.trouble(leap) > 0
    } else {
      later.ear.trouble(leap) <= before.ear.trouble(leap)
    }
  }

  claim later.memory.length >= before.memory.length

  one_wrong_leap_is_one_mistake(attempt.melody, notes, at)
}

// Whatever else is wrong with an answer, a wrong leap is a hearing mistake by itself and is left
// tricky, if it starts from a note that's in order and the next leap is right. One right leap may
// be luck, so the note after that mustn't be wrong.
pub proof fn a_leap_that_is_carried_on_is_one_mistake(before: Progress, attempt: Attempt, at: Int) {
  spec found = attempt.diagnose()
  spec columns = found.columns

  require can_count_another(before) and 1 <= at < columns.size - 1
  require columns[at - 1].mark is :right | :carried
  require columns[at].mark == :wrong and columns[at + 1].mark == :carried
  require at + 2 == columns.size or columns[at + 2].mark != :wrong

  claim any it in found.mistakes {
    it.start == at and it.end == at + 1 and it.kind.cause == :hearing
  }

  claim every leap: Leap {
    if columns[at].leap?.played == leap { after(before, attempt).ear.trouble(leap) > 0 }
  }
}

// Whatever she did before, one dropped note or one left-out stretch is held against her memory, and
// not against any leap.
pub proof fn one_gap_blames_no_leap(before: Progress, attempt: Attempt, from: Int, to: Int) {
  require can_count_another(before) and is_with_gap(attempt.melody, attempt.answer, from, to)

  spec later = after(before, attempt)
  claim every leap: Leap { later.ear.trouble(leap) <= before.ear.trouble(leap) }
  claim later.memory.length == max(before.memory.length - 1, shortest_melody)

  one_gap_is_only_a_memory_slip(attempt.melody, attempt.answer, from, to)
}

// Nor does adding a note at the end, to make up the length, shift the blame to a leap.
pub proof fn padding_blames_no_leap(before: Progress, attempt: Attempt, at: Int) {
  require can_count_another(before) and is_padded(attempt.melody, attempt.answer, at)
  require attempt.answer != without_blanks(attempt.melody)
    and not is_one_hearing_mistake(attempt.diagnose())

  spec later = after(before, attempt)
  claim every leap: Leap { later.ear.trouble(leap) <= before.ear.trouble(leap) }
  claim later.memory.length == max(before.memory.length - 1, shortest_melody)

  padding_spoils_no_other_note(attempt.melody, attempt.answer, at)
}

// Trouble comes off a leap only if the tune has that leap, and she wrote it from one note to the
// very next.
pub proof fn only_a_leap_that_she_wrote_is_eased(before: Progress, attempt: Attempt, leap: Leap) {
  require can_count_another(before)

  claim if after(before, attempt).ear.trouble(leap) < before.ear.trouble(leap) {
    has_leap(attempt.melody, leap) and has_written_leap(attempt.answer, leap)
  }
}

// The answer is these notes, with a blank in place of any of them.
spec fn is_blanked(notes: [Note], answer: [Note?]) -> Bool {
  answer.size == notes.size
    and every i in 0..notes.size { answer[i] is none or answer[i] == notes[i] }
}

// If any notes of a right answer are blanked, each that's written is marked right in its own place.
pub proof fn blanks_spoil_no_right_note(melody: [Note], answer: [Note?]) {
  require melody.size <= most_notes and is_blanked(melody, answer)

  spec found = diagnose(melody, answer)
  claim found.columns.size == melody.size
  claim every i in 0..melody.size {
    found.columns[i].mark == (if answer[i] is none { :blank } else { :right })
  }

  claim every it in found.mistakes { it.kind.cause == :memory }

  least_cost.cost_in_parallel(melody, answer, 0, false)
  prove is_note_for_note(melody, answer, found.columns) and found.columns.size == melody.size
}

// One wrong leap followed by correct leaps is still one hearing mistake, in that place and of that
// kind, whichever notes outside it are blanked.
pub proof fn blanks_hide_no_wrong_leap(melody: [Note], notes: [Note], answer: [Note?], at: Int) {
  require melody.size <= longest_melody and has_one_wrong_leap(melody, notes, at)
  require is_blanked(notes, answer) and answer[at - 1] is not none and answer[at] is not none

  spec found = diagnose(melody, answer)
  spec played = leap_into(melody, at)
  spec written = leap_into(notes, at)
  claim found.columns.size == melody.size and found.columns[at].leap?.played == played
  claim every it in found.mistakes { (it.kind.cause == :hearing) == (it.start == at) }
  claim any it in found.mistakes {
    it.start == at and it.end == at + 1 and names_the_miss(it.kind, played, written)
  }

  one_wrong_leap_is_one_wrong_note(melody, notes, answer, at)
  lone_wrong_note_is_misheard(found, at)
  prove every it in found.mistakes {
    if it.start == at { names_the_miss(it.kind, played, written) }
  }
}

proof fn lone_wrong_note_is_misheard(found: Diagnosis, at: Int) {
  spec columns = found.columns

  require 0 <= at < columns.size and count(columns, :dropped) == 0 and count(columns, :wrong) == 1
  require columns[at].mark == :wrong

  claim any it in found.mistakes {
    it.start == at and it.end == at + 1 and it.kind.cause == :hearing
  }

  prove every it in found.mistakes {
    columns[it.start..it.end].count(column => column.mark is :wrong | :dropped) <= 1
  }
}

// A mistake that has a blank in it is a memory slip, and has no note that she wrote. It's either a
// spare blank by itself, or the whole of a stretch of missing notes.
pub proof fn a_blank_takes_in_no_written_note(melody: [Note], answer: [Note?], at: Int) {
  require melody.size <= most_notes and answer.size <= most_notes

  spec found = diagnose(melody, answer)

  require 0 <= at < found.columns.size and found.columns[at].has_blank()

  claim any it in found.mistakes { it.start <= at < it.end }
  claim every it in found.mistakes {
    if it.start <= at < it.end {
      it.kind.cause == :memory
        and (every i in it.start..it.end { found.columns[i].written is none })
        and if found.columns[at].mark == :spare {
          it.kind == :extra_note and it.end == it.start + 1
        } else {
          diagnosis.is_whole_gap(found.columns, it.start, it.end)
            and (it.kind == :dropped_note) == (it.end == it.start + 1)
        }
    }
  }
}

// Every answer with a blank has a memory slip, and so shortens the tunes.
pub proof fn a_blank_is_a_memory_slip(before: Progress, attempt: Attempt) {
  require can_count_another(before) and attempt.answer.has(none)

  spec found = attempt.diagnose()
  claim any it in found.mistakes { it.kind.cause == :memory }
  claim after(before, attempt).memory.length == max(before.memory.length - 1, shortest_melody)
}

// A blank never counts for or against a leap. Neither a leap's trouble nor its dots on the chart
// change, unless she wrote both its ends and left no blank between them.
pub proof fn a_blank_counts_for_no_leap(before: Progress, attempt: Attempt, leap: Leap) {
  require can_count_another(before)

  spec columns = attempt.diagnose().columns
  spec ear = after(before, attempt).ear
  claim if ear.trouble(leap) != before.ear.trouble(leap)
      or ear.recent(leap) != before.ear.recent(leap) {
    any at in 0..columns.size {
      columns[at].leap is some(hearing)
        and hearing.played == leap
        and is_unbroken_leap(columns, at, hearing)
    }
  }
}
