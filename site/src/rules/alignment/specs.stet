// The words in which claims speak of a reading. None of this is built into the page, and it's kept
// apart from the code that it checks.
import ../column { Column, Hearing, Mark, follows_extra, most_notes, slip_cost }
import ../scale { Distance, Note }
import ./walk { Cursor, pair }

// What's true of the columns, whichever way an answer is read.
pub spec fn is_reading(melody: [Note], answer: [Note?], columns: [Column]) -> Bool {
  columns.filter_map(column => column.played) == melody
    and answer_in(columns) == answer
    and adds_up(columns, melody.size, answer.size)
    and has_real_leaps(melody, answer, columns)
    and has_unbroken_leaps(columns)
    and if unpaired(columns) == 0 { is_note_for_note(melody, answer, columns) }
}

pub spec fn answer_in(columns: [Column]) -> List<Note?> {
  columns.filter(column => column.mark != :dropped).map(column => column.written)
}

pub spec fn count(columns: [Column], mark: Mark) -> Int {
  columns.count(column => column.mark == mark)
}

pub spec fn unpaired(columns: [Column]) -> Int {
  count(columns, :dropped) + count(columns, :extra) + count(columns, :spare)
}

pub spec fn slips(columns: [Column]) -> Int { columns.sum(column => column.slips()) }

// Ties the marks to the number of notes, to the slips and to the cost.
pub spec fn adds_up(columns: [Column], played: Int, written: Int) -> Bool {
  (wrong, dropped) = (count(columns, :wrong), count(columns, :dropped))
  (extra, spare) = (count(columns, :extra), count(columns, :spare))
  off_pitch = count(columns, :carried) + wrong
  paired = count(columns, :right) + off_pitch + count(columns, :blank)
  played == paired + dropped
    and written == paired + extra + spare
    and columns.size == played + extra + spare
    and min(dropped, 1) <= slips(columns) - wrong - 2 * extra - spare <= dropped
    and columns.sum(column => column.cost()) == slip_cost * slips(columns) + off_pitch
}

pub spec fn has_leap(notes: [Note], leap: Int) -> Bool {
  any at in 1..notes.size { notes[at] - notes[at - 1] == leap }
}

pub spec fn has_written_leap(answer: [Note?], leap: Int) -> Bool {
  any at in 1..answer.size {
    answer[at - 1] is some(from) and answer[at] is some(to) and to - from == leap
  }
}

// Each leap was played, and was written from one note to the next unless an extra one is inside it.
pub spec fn has_real_leaps(melody: [Note], answer: [Note?], columns: [Column]) -> Bool {
  every at in 0..columns.size {
    if columns[at].leap is some(leap) {
      has_leap(melody, leap.played)
        and (follows_extra(columns, at) or has_written_leap(answer, leap.written))
    }
  }
}

// Both ends of a leap are notes that she wrote, and only extra notes come between them.
pub spec fn is_unbroken_leap(columns: [Column], at: Int, leap: Hearing) -> Bool {
  require 0 <= at < columns.size

  (some(played), some(written)) = (columns[at].played, columns[at].written) else return false
  ends_with_note(columns, at, played - leap.played, written - leap.written)
}

// But for extra notes, the last column before `end` has this played note and this written one.
pub spec fn ends_with_note(columns: [Column], end: Int, played: Int, written: Int) -> Bool {
  require 0 <= end <= columns.size

  any at in 0..end {
    columns[at].played is some(over)
      and columns[at].written is some(under)
      and over == played
      and under == written
      and every later in at + 1..end { columns[later].mark == :extra }
  }
}

pub spec fn has_unbroken_leaps(columns: [Column]) -> Bool {
  every at in 0..columns.size {
    if columns[at].leap is some(leap) { is_unbroken_leap(columns, at, leap) }
  }
}

// The note at `gap` is left out, and any note is then added at the end.
pub spec fn is_padded(melody: [Note], answer: [Note?], gap: Int) -> Bool {
  0 <= gap < melody.size
    and answer.size == melody.size
    and answer[melody.size - 1] is not none
    and every at in 0..melody.size - 1 {
      answer[at] == melody[if at < gap { at } else { at + 1 }]
    }
}

// One note is dropped, one is extra at the end, and the rest are right.
pub spec fn is_marked_as_padded(columns: [Column], size: Int) -> Bool {
  columns.size == size + 1
    and count(columns, :right) == size - 1
    and columns[size].mark == :extra
    and any gap in 0..size {
      not columns[gap].follows_gap and every at in 0..size {
        columns[at].mark == (if at == gap { :dropped } else { :right })
      }
    }
}

// With nothing dropped or extra, each written note is simply under the played one in its place.
pub spec fn is_note_for_note(melody: [Note], answer: [Note?], columns: [Column]) -> Bool {
  columns.size <= min(min(melody.size, answer.size), most_notes) and every i in 0..columns.size {
    columns[i] == pair(melody, answer, note_for_note_cursor(melody, answer, i))
  }
}

pub spec fn note_for_note_cursor(melody: [Note], answer: [Note?], at: Int) -> Cursor {
  require 0 <= at <= min(melody.size, answer.size) and at <= most_notes

  Cursor {
    played: at,
    written: at,
    shift: shift_before(melody, answer, at),
    follows_blank: at > 0 and answer[at - 1] is none,
  }
}

// How far above the melody the last note before `at` was written, if each is in its own place.
spec fn shift_before(melody: [Note], answer: [Note?], at: Int) -> Distance {
  require 0 <= at <= min(melody.size, answer.size)
  decreases at

  if at == 0 { return 0 }
  if answer[at - 1] is some(note) { return note - melody[at - 1] }
  shift_before(melody, answer, at - 1)
}
