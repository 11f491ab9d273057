// Goes along a melody and an answer together, making one column at a time. Every reading is made
// this way, and only chooses which column comes next, so what they have in common is proved here.
import ../column { Column, Hearing, Mark, Position, most_notes }
import ../scale { Distance, Note, top_note }
import ./specs {
  adds_up, answer_in, count, ends_with_note, has_real_leaps, has_unbroken_leaps, is_note_for_note,
  is_reading, note_for_note_cursor, unpaired,
}

must not panic

pub type Walk {
  pub readonly melody: [Note],
  pub readonly answer: [Note?],
  pub readonly cursor: Cursor = Cursor {},
  pub readonly columns: List<Column> = [],
} where melody.size <= most_notes and answer.size <= most_notes and cursor.is_within(melody, answer)
  // The columns are a reading of all that's before the cursor.
  claim @columns.filter_map(column => column.played) == @melody[..@cursor.played]
  claim answer_in(@columns) == @answer[..@cursor.written]
  claim adds_up(@columns, @cursor.played, @cursor.written)
  claim has_real_leaps(@melody, @answer, @columns) and has_unbroken_leaps(@columns)
  claim if unpaired(@columns) == 0 {
    is_note_for_note(@melody, @answer, @columns)
      and @cursor == note_for_note_cursor(@melody, @answer, @columns.size)
  }
  // The cursor remembers them rightly.
  claim if @cursor.follows_gap { count(@columns, :dropped) > 0 }
  claim if @cursor.follows_note() {
    last = @melody[@cursor.played - 1]
    ends_with_note(@columns, @columns.size, last, last + @cursor.shift)
  }
  claim if @cursor.follows_note() and @columns.last()?.mark != :extra {
    @cursor.written > 0
      and @answer[@cursor.written - 1] is some(note)
      and @cursor.shift == note - @melody[@cursor.played - 1]
  }

pub fn Walk.new(melody: [Note], answer: [Note?]) -> Walk {
  proved require melody.size <= most_notes and answer.size <= most_notes

  Walk { melody, answer }
}

// Takes a column that `pair`, `drop` or `add` has made at the cursor.
pub fn Walk.step(edit self, column: Column) {
  proved require can_come_next(@melody, @answer, @cursor, column)
  claim @melody == old @melody and @answer == old @answer
  claim @columns == old @columns + [column] and @cursor == (old @cursor).after(column)

  @cursor = @cursor.after(column)
  @columns.push(column)
}

pub fn Walk.finish(take self) -> List<Column> {
  proved require @cursor.is_at_end(@melody, @answer)
  claim is_reading(@melody, @answer, result)

  @columns
}

// How much of the melody and the answer has been lined up, and all that matters about how.
pub data Cursor {
  played: Position = 0,
  written: Position = 0,
  // How far above the melody the answer was, at the last note that's in both.
  shift: Distance = 0,
  follows_gap: Bool = false,
  // Whether there's been a blank since that note.
  follows_blank: Bool = false,
}

// Whether the melody's last note was written, with no blank since, so that a leap can start there.
fn Cursor.follows_note(self) -> Bool { @played > 0 and not @follows_gap and not @follows_blank }

pub fn Cursor.is_within(self, melody: [Note], answer: [Note?]) -> Bool {
  // Where a leap can start, the shift leads from the last played note to a note that was written
  // for it.
  @played <= melody.size
    and @written <= answer.size
    and (not @follows_note() or 0 <= melody[@played - 1] + @shift <= top_note)
}

pub fn Cursor.is_at_end(self, melody: [Note], answer: [Note?]) -> Bool {
  @played == melody.size and @written == answer.size
}

// Each column uses up some of this, which is why the search ends.
pub fn Cursor.room_left(self) -> Int { 2 * most_notes - @played - @written }

pub fn Cursor.after(self, column: Column) -> Cursor {
  require column.played is none or @played < most_notes
  require column.mark == :dropped or @written < most_notes

  match (column.played, column.written) {
    (some(played), some(written)) => Cursor {
      played: @played + 1,
      written: @written + 1,
      shift: written - played,
    }
    (some(_), none) if column.mark == :blank => Cursor {
      played: @played + 1,
      written: @written + 1,
      shift: @shift,
      follows_blank: true,
    }
    (some(_), none) => Cursor { ..self, played: @played + 1, follows_gap: true }
    (none, some(_)) => Cursor { ..self, written: @written + 1 }
    (none, none) => Cursor { ..self, written: @written + 1, follows_blank: true }
  }
}

// Puts the next written note or blank under the next played note.
pub fn pair(melody: [Note], answer: [Note?], cursor: Cursor) -> Column {
  require cursor.is_within(melody, answer)
  require cursor.played < melody.size and cursor.written < answer.size

  Cursor { played: position, follows_gap, .. } = cursor
  played = melody[position]
  written = answer[cursor.written]
    else return Column { position, played, written: none, mark: :blank, leap: none, follows_gap }
  shift = written - played
  mark: Mark = if shift == 0 { :right } else if shift == cursor.shift { :carried } else { :wrong }

  var leap: Hearing? = none
  if cursor.follows_note() {
    size = played - melody[position - 1]
    leap = Hearing { played: size, written: size + shift - cursor.shift }
  }

  Column { position, played, written, mark, leap, follows_gap }
}

// Leaves the next played note with nothing under it.
pub fn drop(melody: [Note], cursor: Cursor) -> Column {
  require cursor.played < melody.size

  Cursor { played: position, follows_gap, .. } = cursor
  played = melody[position]
  Column { position, played, written: none, mark: :dropped, leap: none, follows_gap }
}

// Leaves the next written note or blank with nothing over it.
pub fn add(answer: [Note?], cursor: Cursor) -> Column {
  require cursor.written < answer.size

  Cursor { played: position, follows_gap, .. } = cursor
  written = answer[cursor.written]
  mark: Mark = if written is none { :spare } else { :extra }
  Column { position, played: none, written, mark, leap: none, follows_gap }
}

pub spec fn can_come_next(melody: [Note], answer: [Note?], cursor: Cursor, column: Column) -> Bool {
  require cursor.is_within(melody, answer)

  (has_played, has_written) = (cursor.played < melody.size, cursor.written < answer.size)
  (has_played and has_written and column == pair(melody, answer, cursor))
    or (has_played and column == drop(melody, cursor))
    or (has_written and column == add(answer, cursor))
}
