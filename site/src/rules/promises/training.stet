// Promises about what an answer is held against, and about the room that a tune leaves.
part of promises

// Whatever she did before, one wrong leap is held against that leap, and not against any other leap
// or against her memory.
pub proof fn one_wrong_leap_blames_only_that_leap(
  before: Progress,
  attempt: Attempt,
  notes: [Note],
  at: Int,
) {
  require can_count_another(before) and attempt.answer == without_blanks(notes)
  require has_one_wrong_leap(attempt.melody, notes, at)

  spec later = after(before, attempt)
  claim every leap: Leap {
    if leap == leap_into(attempt.melody, at) {
      later.ear.trouble(leap) > 0
    } else {
      later.ear.trouble(leap) <= before.ear.trouble(leap)
    }
  }

  claim later.memory.length >= before.memory.length

  one_wrong_leap_is_one_mistake(attempt.melody, notes, at)
}

// Whatever else is wrong with an answer, a wrong leap is a hearing mistake by itself and is left
// tricky, if it starts from a note that's in order and the next leap is right. One right leap may
// be luck, so the note after that mustn't be wrong.
pub proof fn a_leap_that_is_carried_on_is_one_mistake(before: Progress, attempt: Attempt, at: Int) {
  spec found = attempt.diagnose()
  spec columns = found.columns

  require can_count_another(before) and 1 <= at < columns.size - 1
  require columns[at - 1].mark is :right | :carried
  require columns[at].mark == :wrong and columns[at + 1].mark == :carried
  require at + 2 == columns.size or columns[at + 2].mark != :wrong

  claim any it in found.mistakes {
    it.start == at and it.end == at + 1 and it.kind.cause == :hearing
  }

  claim every leap: Leap {
    if columns[at].leap?.played == leap { after(before, attempt).ear.trouble(leap) > 0 }
  }
}

// Whatever she did before, one dropped note or one left-out stretch is held against her memory, and
// not against any leap.
pub proof fn one_gap_blames_no_leap(before: Progress, attempt: Attempt, from: Int, to: Int) {
  require can_count_another(before) and is_with_gap(attempt.melody, attempt.answer, from, to)

  spec later = after(before, attempt)
  claim every leap: Leap { later.ear.trouble(leap) <= before.ear.trouble(leap) }
  claim later.memory.length == max(before.memory.length - 1, shortest_melody)

  one_gap_is_only_a_memory_slip(attempt.melody, attempt.answer, from, to)
}

// Nor does adding a note at the end, to make up the length, shift the blame to a leap.
pub proof fn padding_blames_no_leap(before: Progress, attempt: Attempt, at: Int) {
  require can_count_another(before) and is_padded(attempt.melody, attempt.answer, at)
  require attempt.answer != without_blanks(attempt.melody)
    and not is_one_hearing_mistake(attempt.diagnose())

  spec later = after(before, attempt)
  claim every leap: Leap { later.ear.trouble(leap) <= before.ear.trouble(leap) }
  claim later.memory.length == max(before.memory.length - 1, shortest_melody)

  padding_spoils_no_other_note(attempt.melody, attempt.answer, at)
}

// Trouble comes off a leap only if the tune has that leap, and she wrote it from one note to the
// very next.
pub proof fn only_a_leap_that_she_wrote_is_eased(before: Progress, attempt: Attempt, leap: Leap) {
  require can_count_another(before)

  claim if after(before, attempt).ear.trouble(leap) < before.ear.trouble(leap) {
    has_leap(attempt.melody, leap) and has_written_leap(attempt.answer, leap)
  }
}

// If she writes the practiced 3rd or wider one note too small, at any place where it comes, there's
// a bar for every note that she carries on to.
pub proof fn a_shrunk_leap_has_room_to_carry_on(tune: Tune, at: Int) {
  require tune.leap.abs() >= 2
    and 1 <= at < tune.notes.size
    and leap_into(tune.notes, at) == tune.leap

  spec written = if tune.leap > 0 { tune.leap - 1 } else { tune.leap + 1 }
  claim every later in at..tune.notes.size {
    0 <= tune.notes[at - 1] + written + (tune.notes[later] - tune.notes[at]) <= top_note
  }
}
