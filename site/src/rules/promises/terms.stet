// The terms that the promises are written in. Some look like copies of the code that they check,
// and even share its names. Keep them apart, or one slip would change both.
part of promises

spec fn leap_into(notes: [Note], at: Int) -> Int {
  require 1 <= at < notes.size

  notes[at] - notes[at - 1]
}

// The first note is right, and so is every leap but the one into `at`.
spec fn has_one_wrong_leap(melody: [Note], answer: [Note], at: Int) -> Bool {
  answer.size == melody.size
    and 1 <= at < melody.size
    and answer[0] == melody[0]
    and every i in 1..melody.size { (leap_into(answer, i) != leap_into(melody, i)) == (i == at) }
}

// The three ways to miss a leap. This checks `diagnosis.kind_of`, and so doesn't call it.
spec fn names_the_miss(kind: Kind, played: Int, written: Int) -> Bool {
  (kind == :wrong_direction) == (played * written < 0)
    and (kind == :shrunk) == (played * written >= 0 and written.abs() < played.abs())
    and (kind == :stretched) == (played * written >= 0 and written.abs() > played.abs())
}

spec fn is_one_hearing_mistake(found: Diagnosis) -> Bool {
  found.mistakes.size == 1 and found.mistakes[0].kind.cause == :hearing
}

// The first note is right, and each leap goes the tune's way and is no bigger.
spec fn only_shrinks(melody: [Note], answer: [Note]) -> Bool {
  answer.size == melody.size > 0 and answer[0] == melody[0] and every i in 1..melody.size {
    (played, written) = (leap_into(melody, i), leap_into(answer, i))
    0 < written <= played or played <= written < 0
  }
}

// Note for note, a wrong leap is a slip unless it lands on the right pitch.
spec fn is_note_for_note_slip(melody: [Note], answer: [Note], at: Int) -> Bool {
  1 <= at < min(melody.size, answer.size)
    and answer[at] != melody[at]
    and leap_into(answer, at) != leap_into(melody, at)
}

spec fn has_lost_shape(columns: [Column], start: Int, end: Int) -> Bool {
  require 0 <= start <= end <= columns.size

  (any at in start..end { loses_shape(columns[at]) })
    or (end - start >= 2 and every at in start..end { is_missing(columns[at]) })
}

spec fn is_missing(column: Column) -> Bool { column.played is not none and column.written is none }

spec fn loses_shape(column: Column) -> Bool {
  (column.mark == :dropped and column.follows_gap)
    or (column.leap is some(leap) and leap.played * leap.written <= 0)
}

// The answer is these notes, with a blank in place of any of them.
spec fn is_blanked(notes: [Note], answer: [Note?]) -> Bool {
  answer.size == notes.size
    and every i in 0..notes.size { answer[i] is none or answer[i] == notes[i] }
}

spec fn can_count_another(progress: Progress) -> Bool { progress.tunes_done() < Int.max_value() }

// Her progress once this attempt is recorded.
fn after(take progress: Progress, attempt: Attempt) -> Progress {
  proved require can_count_another(progress)

  // `must not panic` in alignment.stet rules out the deep recursion, which a claim can't.
  claim never panics except ["deep recursion"]

  var later = progress
  later.record(attempt)
  later
}
