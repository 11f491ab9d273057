// Goes along a melody and an answer together, making one column at a time.
import ../column { Column, Hearing, Mark, Position, most_notes }
import ../scale { Distance, Note, top_note }
import ./specs { ends_with_note, has_unbroken_leaps }

must not panic

// How much of the melody and the answer has been lined up, and all that matters about how.
pub data Cursor {
  played: Position = 0,
  written: Position = 0,
  // How far above the melody the answer was, at the last note that's in both.
  shift: Distance = 0,
  follows_gap: Bool = false,
  // Whether there's been a blank since that note.
  follows_blank: Bool = false,
}

// Whether the melody's last note was written, with no blank since, so that a leap can start there.
pub fn Cursor.follows_note(self) -> Bool { @played > 0 and not @follows_gap and not @follows_blank }

pub fn Cursor.is_within(self, melody: [Note], answer: [Note?]) -> Bool {
  // Where a leap can start, the shift leads from the last played note to a note that was written
  // for it.
  @played <= melody.size
    and @written <= answer.size
    and (not @follows_note() or 0 <= melody[@played - 1] + @shift <= top_note)
}

// Each column uses up some of this, which is why the search ends.
pub fn Cursor.room_left(self) -> Int { 2 * most_notes - @played - @written }

pub fn Cursor.after(self, column: Column) -> Cursor {
  require column.played is none or @played < most_notes
  require column.mark == :dropped or @written < most_notes

  match (column.played, column.written) {
    (some(played), some(written)) => Cursor {
      played: @played + 1,
      written: @written + 1,
      shift: written - played,
    }
    (some(_), none) if column.mark == :blank => Cursor {
      played: @played + 1,
      written: @written + 1,
      shift: @shift,
      follows_blank: true,
    }
    (some(_), none) => Cursor { ..self, played: @played + 1, follows_gap: true }
    (none, some(_)) => Cursor { ..self, written: @written + 1 }
    (none, none) => Cursor { ..self, written: @written + 1, follows_blank: true }
  }
}

pub fn pair(melody: [Note], answer: [Note?], cursor: Cursor) -> Column {
  require cursor.is_within(melody, answer)
  require cursor.played < melody.size and cursor.written < answer.size

  Cursor { played: position, follows_gap, .. } = cursor
  played = melody[position]
  written = answer[cursor.written]
    else return Column { position, played, written: none, mark: :blank, leap: none, follows_gap }
  shift = written - played
  mark: Mark = if shift == 0 { :right } else if shift == cursor.shift { :carried } else { :wrong }

  var leap: Hearing? = none
  if cursor.follows_note() {
    size = played - melody[position - 1]
    leap = Hearing { played: size, written: size + shift - cursor.shift }
  }

  Column { position, played, written, mark, leap, follows_gap }
}

pub fn drop(melody: [Note], cursor: Cursor) -> Column {
  require cursor.played < melody.size

  Cursor { played: position, follows_gap, .. } = cursor
  played = melody[position]
  Column { position, played, written: none, mark: :dropped, leap: none, follows_gap }
}

pub fn add(answer: [Note?], cursor: Cursor) -> Column {
  require cursor.written < answer.size

  Cursor { played: position, follows_gap, .. } = cursor
  written = answer[cursor.written]
  mark: Mark = if written is none { :spare } else { :extra }
  Column { position, played: none, written, mark, leap: none, follows_gap }
}

pub spec fn can_come_next(melody: [Note], answer: [Note?], cursor: Cursor, column: Column) -> Bool {
  require cursor.is_within(melody, answer)

  (has_played, has_written) = (cursor.played < melody.size, cursor.written < answer.size)
  (has_played and has_written and column == pair(melody, answer, cursor))
    or (has_played and column == drop(melody, cursor))
    or (has_written and column == add(answer, cursor))
}

pub spec fn leads_to(melody: [Note], columns: [Column], cursor: Cursor) -> Bool {
  require cursor.played <= melody.size

  has_unbroken_leaps(columns)
    and if cursor.follows_note() {
      last = melody[cursor.played - 1]
      ends_with_note(columns, columns.size, last, last + cursor.shift)
    }
}
