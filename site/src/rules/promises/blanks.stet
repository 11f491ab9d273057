// Promises about blanks.
part of promises

// If any notes of a right answer are blanked, each that's written is marked right in its own place.
pub proof fn blanks_spoil_no_right_note(melody: [Note], answer: [Note?]) {
  require melody.size <= most_notes and is_blanked(melody, answer)

  spec found = diagnose(melody, answer)
  claim found.columns.size == melody.size
  claim every i in 0..melody.size {
    found.columns[i].mark == (if answer[i] is none { :blank } else { :right })
  }

  claim every it in found.mistakes { it.kind.cause == :memory }

  least_cost.cost_in_parallel(melody, answer, 0, false)
  prove is_note_for_note(melody, answer, found.columns) and found.columns.size == melody.size
}

// One wrong leap followed by correct leaps is still one hearing mistake, in that place and of that
// kind, whichever notes outside it are blanked.
pub proof fn blanks_hide_no_wrong_leap(melody: [Note], notes: [Note], answer: [Note?], at: Int) {
  require melody.size <= longest_melody and has_one_wrong_leap(melody, notes, at)
  require is_blanked(notes, answer) and answer[at - 1] is not none and answer[at] is not none

  spec found = diagnose(melody, answer)
  spec played = leap_into(melody, at)
  spec written = leap_into(notes, at)
  claim found.columns.size == melody.size and found.columns[at].leap?.played == played
  claim every it in found.mistakes { (it.kind.cause == :hearing) == (it.start == at) }
  claim any it in found.mistakes {
    it.start == at and it.end == at + 1 and names_the_miss(it.kind, played, written)
  }

  one_wrong_leap_is_one_wrong_note(melody, notes, answer, at)
  lone_wrong_note_is_misheard(found, at)
  prove every it in found.mistakes {
    if it.start == at { names_the_miss(it.kind, played, written) }
  }
}

// A mistake that has a blank in it is a memory slip, and has no note that she wrote. It's either a
// spare blank by itself, or the whole of a stretch of missing notes.
pub proof fn a_blank_takes_in_no_written_note(melody: [Note], answer: [Note?], at: Int) {
  require melody.size <= most_notes and answer.size <= most_notes

  spec found = diagnose(melody, answer)

  require 0 <= at < found.columns.size and found.columns[at].has_blank()

  claim any it in found.mistakes { it.start <= at < it.end }
  claim every it in found.mistakes {
    if it.start <= at < it.end {
      it.kind.cause == :memory
        and (every i in it.start..it.end { found.columns[i].written is none })
        and if found.columns[at].mark == :spare {
          it.kind == :extra_note and it.end == it.start + 1
        } else {
          diagnosis.is_whole_gap(found.columns, it.start, it.end)
            and (it.kind == :dropped_note) == (it.end == it.start + 1)
        }
    }
  }
}

// Every answer with a blank has a memory slip, and so shortens the tunes.
pub proof fn a_blank_is_a_memory_slip(before: Progress, attempt: Attempt) {
  require can_count_another(before) and attempt.answer.has(none)

  spec found = attempt.diagnose()
  claim any it in found.mistakes { it.kind.cause == :memory }
  claim after(before, attempt).memory.length == max(before.memory.length - 1, shortest_melody)
}

// A blank never counts for or against a leap. Neither a leap's trouble nor its dots on the chart
// change, unless she wrote both its ends and left no blank between them.
pub proof fn a_blank_counts_for_no_leap(before: Progress, attempt: Attempt, leap: Leap) {
  require can_count_another(before)

  spec columns = attempt.diagnose().columns
  spec ear = after(before, attempt).ear
  claim if ear.trouble(leap) != before.ear.trouble(leap)
      or ear.recent(leap) != before.ear.recent(leap) {
    any at in 0..columns.size {
      columns[at].leap is some(hearing)
        and hearing.played == leap
        and is_unbroken_leap(columns, at, hearing)
    }
  }
}
