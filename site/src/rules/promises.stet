// What the page promises about its marking and its tunes, proved for every melody and every answer.
// The brief's three rules are here, and the other promises are in the parts, by subject.
//
// Each promise is a `pub proof fn`. Its `require` lines say when it applies, and its `claim` lines
// what's promised. The lines after those are only steps for the prover, and so are the lemmas.
import ./alignment { align, without_blanks }
import ./alignment/search { read_cheapest }
import ./alignment/shrinking { read_note_for_note }
import ./alignment/specs {
  count, has_leap, has_written_leap, is_marked_as_padded, is_note_for_note, is_padded,
  is_unbroken_leap, slips, unpaired,
}
import ./column { Column, Mark, most_notes, slip_cost }
import ./composer { Tune }
import ./diagnosis { Diagnosis, Kind, diagnose }
import ./least_cost { is_with_gap }
import ./progress { Attempt, Progress }
import ./scale { Leap, Note, longest_melody, shortest_melody, top_note }

part promises/marking, promises/blanks, promises/training, promises/terms, promises/lemmas

// The brief: "One wrong leap followed by correct leaps counts as one hearing mistake." It's marked
// in that place, and is of that kind.
pub proof fn one_wrong_leap_is_one_mistake(melody: [Note], answer: [Note], at: Int) {
  require melody.size <= longest_melody and has_one_wrong_leap(melody, answer, at)

  spec columns = align(melody, without_blanks(answer))
  spec mistakes = diagnose(melody, without_blanks(answer)).mistakes
  spec played = leap_into(melody, at)
  spec written = leap_into(answer, at)
  claim mistakes.size == 1 and mistakes[0].kind.cause == :hearing
  claim mistakes[0].start == at and mistakes[0].end == at + 1
  claim names_the_miss(mistakes[0].kind, played, written)
  claim columns[at].leap?.played == played

  one_wrong_leap_is_one_wrong_note(melody, answer, without_blanks(answer), at)
  prove every column in columns { not column.has_blank() }
  prove diagnosis.is_only_fault(columns, at)
}

// The brief: "A dropped note never makes all the later notes wrong." If the rest are written, it's
// the only mistake, and they're all right.
pub proof fn one_dropped_note_is_one_mistake(melody: [Note], at: Int) {
  require 0 <= at < melody.size <= most_notes

  spec found = diagnose(melody, without_blanks(melody).without(at))
  claim found.mistakes.size == 1 and found.mistakes[0].kind == :dropped_note
  claim found.columns.count(column => column.mark == :right) == melody.size - 1

  least_cost.cost_in_parallel(melody, without_blanks(melody), 0, false)
  least_cost.cost_of_one_drop(melody, without_blanks(melody), at, 0, false)

  // One slip pays for the dropped note, and leaves none for anything else.
  spec columns = found.columns
  prove count(columns, :dropped) == 1
    and count(columns, :wrong) == 0
    and count(columns, :extra) == 0
  lone_drop_is_only_fault(columns)
}

// Whatever else is wrong with an answer, leaving out one more note adds at most one slip. Each note
// that's marked wrong is a slip, so that limits how many a dropped note can spoil. It doesn't say
// which slips they are, and an extra note's two may come back as two wrong notes.
pub proof fn a_dropped_note_adds_at_most_one_slip(melody: [Note], answer: [Note?], at: Int) {
  require melody.size <= longest_melody and 0 <= at < answer.size <= most_notes
  require answer[at] is not none

  spec whole = diagnose(melody, answer).columns
  spec shortened = diagnose(melody, answer.without(at)).columns
  claim slips(shortened) <= slips(whole) + 1
  claim shortened.count(column => column.mark == :wrong) <= slips(whole) + 1

  least_cost.cost_of_one_drop(melody, answer, at, 0, false)
  spec cheapest = read_cheapest(melody, answer)
  prove slips(read_cheapest(melody, answer.without(at))) <= slips(cheapest) + 1

  padding_saves_no_slips(melody, answer)

  // If leaving the note out makes it a padded answer, with three slips, it had an extra note's two.
  longer_answer_has_two_slips(melody, answer)
}

// The brief: "Every melody stays within the displayed notes and contains the leap it was composed
// to practice." Both follow from the Tune type, which the composers have to keep.
pub proof fn a_tune_is_on_the_row_and_has_its_leap(tune: Tune) {
  claim every note in tune.notes { 0 <= note <= 7 }
  claim has_leap(tune.notes, tune.leap)
}
