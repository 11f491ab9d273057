// Lines an answer up with the melody, by both pitch and leap.
//
// A written note is in order if it has the right pitch, or if it's the right leap from the note
// before it. Of all the ways to line the two up, this finds one that needs the fewest slips, and
// among those, one with the fewest notes off pitch. There are two exceptions. An answer that drops
// a note and then fills out the length is read as just that, and one that only shrinks its leaps is
// read note for note if that needs no more slips.
//
// In an answer, none is a blank, which she left for a note that she'd lost. That shows where she
// meant her notes to go, so such an answer's ties go to the places that she chose.
import ./column { Column, Hearing, Mark, Position, follows_extra, most_notes, slip_cost }
import ./least_cost { least_cost }
import ./scale { Distance, Note, top_note }

must not panic

pub fn align(melody: [Note], answer: [Note?]) -> List<Column> {
  proved require melody.size <= most_notes and answer.size <= most_notes
  claim terminates

  // Every note that was played or written is in a column, in its order, and so is every blank.
  claim result.filter_map(column => column.played) == melody
  claim answer_in(result) == answer
  claim adds_up(result, melody.size, answer.size) and has_real_leaps(melody, answer, result)
  claim result.any(column => column.has_blank()) == answer.has(none)
  claim has_unbroken_leaps(result)

  // Only two kinds of answer are lined up in any way but the cheapest: one that's padded, if the
  // cheapest has two slips or more, and one that only shrinks, if that adds no slip.
  spec cheapest = align_cheaply(melody, answer)
  claim if slips(cheapest) > 1 and any at in 0..melody.size { is_padded(melody, answer, at) } {
    is_marked_as_padded(result, melody.size)
  } else if only_shrinks(melody, answer)
      and slips(align_in_step(melody, answer)) == slips(cheapest) {
    result == align_in_step(melody, answer)
  } else {
    result == cheapest
  }

  columns = align_cheaply(melody, answer)
  fewest_slips = columns.sum(column => column.slips())

  // In an answer of the right length, a lone slip can only be one mistake of hearing.
  if fewest_slips > 1 and find_padded_gap(melody, answer) is some(gap) {
    return align_around(melody, answer, gap)
  }

  // Shrunk leaps can land on the melody's other notes, and those right pitches are only luck.
  if only_shrinks(melody, answer) {
    note_for_note = align_in_step(melody, answer)
    if note_for_note.sum(column => column.slips()) == fewest_slips { return note_for_note }
  }

  columns
}

fn answer_in(columns: [Column]) -> List<Note?> {
  columns.filter(column => column.mark != :dropped).map(column => column.written)
}

pub fn without_blanks(notes: [Note]) -> List<Note?> { notes.map(note => some(note)) }

pub spec fn has_leap(notes: [Note], leap: Int) -> Bool {
  any at in 1..notes.size { notes[at] - notes[at - 1] == leap }
}

pub spec fn has_written_leap(answer: [Note?], leap: Int) -> Bool {
  any at in 1..answer.size {
    answer[at - 1] is some(from) and answer[at] is some(to) and to - from == leap
  }
}

// Each leap was played, and was written from one note to the next unless an extra one is inside it.
spec fn has_real_leaps(melody: [Note], answer: [Note?], columns: [Column]) -> Bool {
  every at in 0..columns.size {
    if columns[at].leap is some(leap) {
      has_leap(melody, leap.played)
        and (follows_extra(columns, at) or has_written_leap(answer, leap.written))
    }
  }
}

// Both ends of a leap are notes that she wrote, and only extra notes come between them.
pub spec fn is_unbroken_leap(columns: [Column], at: Int, leap: Hearing) -> Bool {
  require 0 <= at < columns.size

  (some(played), some(written)) = (columns[at].played, columns[at].written) else return false
  ends_with_note(columns, at, played - leap.played, written - leap.written)
}

// But for extra notes, the last column before `end` has this played note and this written one.
spec fn ends_with_note(columns: [Column], end: Int, played: Int, written: Int) -> Bool {
  require 0 <= end <= columns.size

  any at in 0..end {
    columns[at].played is some(over)
      and columns[at].written is some(under)
      and over == played
      and under == written
      and every later in at + 1..end { columns[later].mark == :extra }
  }
}

spec fn has_unbroken_leaps(columns: [Column]) -> Bool {
  every at in 0..columns.size {
    if columns[at].leap is some(leap) { is_unbroken_leap(columns, at, leap) }
  }
}

spec fn leads_to(melody: [Note], columns: [Column], cursor: Cursor) -> Bool {
  require cursor.played <= melody.size

  has_unbroken_leaps(columns)
    and if cursor.follows_note() {
      last = melody[cursor.played - 1]
      ends_with_note(columns, columns.size, last, last + cursor.shift)
    }
}

pub spec fn slips(columns: [Column]) -> Int { columns.sum(column => column.slips()) }

// The note at `gap` is left out, and any note is then added at the end.
pub spec fn is_padded(melody: [Note], answer: [Note?], gap: Int) -> Bool {
  0 <= gap < melody.size
    and answer.size == melody.size
    and answer[melody.size - 1] is not none
    and every at in 0..melody.size - 1 {
      answer[at] == melody[if at < gap { at } else { at + 1 }]
    }
}

// One note is dropped, one is extra at the end, and the rest are right.
pub spec fn is_marked_as_padded(columns: [Column], size: Int) -> Bool {
  columns.size == size + 1
    and count(columns, :right) == size - 1
    and columns[size].mark == :extra
    and any gap in 0..size {
      not columns[gap].follows_gap and every at in 0..size {
        columns[at].mark == (if at == gap { :dropped } else { :right })
      }
    }
}

// Says which note was left out, if the answer has all the others and then one more.
fn find_padded_gap(melody: [Note], answer: [Note?]) -> Int? {
  claim if result is some(gap) {
    is_padded(melody, answer, gap)
  } else {
    every at in 0..melody.size { not is_padded(melody, answer, at) }
  }

  if answer.size != melody.size or answer.has(none) { return none }
  right = without_blanks(melody)
  for gap in 0..melody.size {
    if answer[..gap] == right[..gap] and answer[gap..answer.size - 1] == right[gap + 1..] {
      return gap
    }
  }

  none
}

fn align_around(melody: [Note], answer: [Note?], gap: Int) -> List<Column> {
  proved require melody.size <= most_notes and is_padded(melody, answer, gap)
  claim result.filter_map(column => column.played) == melody
  claim answer_in(result) == answer
  claim adds_up(result, melody.size, answer.size) and is_marked_as_padded(result, melody.size)
  claim has_real_leaps(melody, answer, result) and has_unbroken_leaps(result)

  var cursor = Cursor {}, columns = List<Column>()
  for at in 0..melody.size {
    invariant columns.size == at and cursor.played == at and cursor.shift == 0
    invariant cursor.written == (if at > gap { at - 1 } else { at })
    invariant cursor.follows_gap == (at == gap + 1) and not cursor.follows_blank
    invariant columns.filter_map(column => column.played) == melody[..at]
    invariant answer_in(columns) == answer[..cursor.written]
    invariant every i in 0..at {
      columns[i].mark == (if i == gap { :dropped } else { :right })
    }

    invariant if at > gap { not columns[gap].follows_gap }
    invariant adds_up(columns, at, cursor.written) and count(columns, :right) == cursor.written
    invariant has_real_leaps(melody, answer, columns) and leads_to(melody, columns, cursor)

    column = if at == gap { drop(melody, cursor) } else { pair(melody, answer, cursor) }
    cursor = cursor.after(column)
    columns.push(column)
  }

  columns.push(add(answer, cursor))
  columns
}

// Whether the answer has no blank, has the melody's length and first note, and takes each leap the
// melody's way and no further. A repeated note goes neither way.
pub fn only_shrinks(melody: [Note], answer: [Note?]) -> Bool {
  if melody.is_empty() or answer.size != melody.size or answer[0] != melody[0] { return false }
  for at in 1..melody.size {
    (some(from), some(to)) = (answer[at - 1], answer[at]) else return false
    (played, written) = (melody[at] - melody[at - 1], to - from)
    if not (0 < written <= played or played <= written < 0) { return false }
  }

  true
}

pub fn align_in_step(melody: [Note], answer: [Note?]) -> List<Column> {
  proved require answer.size == melody.size <= most_notes and not answer.has(none)
  claim result.size == melody.size and unpaired(result) == 0 and is_in_step(melody, answer, result)
  claim result.filter_map(column => column.played) == melody
  claim answer_in(result) == answer
  claim adds_up(result, melody.size, answer.size)
  claim has_real_leaps(melody, answer, result) and has_unbroken_leaps(result)

  var cursor = Cursor {}, columns = List<Column>()
  for at in 0..melody.size {
    invariant columns.size == at and cursor == in_step(melody, answer, at)
    invariant unpaired(columns) == 0 and is_in_step(melody, answer, columns)
    invariant columns.filter_map(column => column.played) == melody[..at]
    invariant answer_in(columns) == answer[..at]
    invariant adds_up(columns, at, at)
    invariant has_real_leaps(melody, answer, columns) and leads_to(melody, columns, cursor)

    column = pair(melody, answer, cursor)
    cursor = cursor.after(column)
    columns.push(column)
  }

  columns
}

pub fn align_cheaply(melody: [Note], answer: [Note?]) -> List<Column> {
  proved require melody.size <= most_notes and answer.size <= most_notes
  claim terminates
  claim result.filter_map(column => column.played) == melody
  claim answer_in(result) == answer

  // No other alignment costs less.
  claim result.sum(column => column.cost()) == least_cost(melody, answer, 0, false)
  claim adds_up(result, melody.size, answer.size) and has_real_leaps(melody, answer, result)
  claim has_unbroken_leaps(result)
  claim if unpaired(result) == 0 { is_in_step(melody, answer, result) }

  var search = Search { melody, answer }, cursor = Cursor {}, columns = List<Column>()
  while not search.is_finished(cursor) {
    invariant search.melody == melody
      and search.answer == answer
      and cursor.is_within(melody, answer)
    decreases cursor.room_left()
    invariant columns.filter_map(column => column.played) == melody[..cursor.played]
    invariant answer_in(columns) == answer[..cursor.written]
    invariant columns.sum(column => column.cost()) + cost_from(melody, answer, cursor)
      == least_cost(melody, answer, 0, false)
    invariant adds_up(columns, cursor.played, cursor.written)
    invariant has_real_leaps(melody, answer, columns) and leads_to(melody, columns, cursor)
    invariant if cursor.follows_note() and columns.last()?.mark != :extra {
      cursor.written > 0
        and answer[cursor.written - 1] is some(note)
        and cursor.shift == note - melody[cursor.played - 1]
    }

    invariant if cursor.follows_gap { count(columns, :dropped) > 0 }
    invariant if unpaired(columns) == 0 {
      is_in_step(melody, answer, columns) and cursor == in_step(melody, answer, columns.size)
    }

    (column, _) = search.best_column(cursor)
    cursor = cursor.after(column)
    columns.push(column)
  }

  columns
}

pub spec fn count(columns: [Column], mark: Mark) -> Int {
  columns.count(column => column.mark == mark)
}

pub spec fn unpaired(columns: [Column]) -> Int {
  count(columns, :dropped) + count(columns, :extra) + count(columns, :spare)
}

// Ties the marks to the number of notes, to the slips and to the cost.
spec fn adds_up(columns: [Column], played: Int, written: Int) -> Bool {
  (wrong, dropped) = (count(columns, :wrong), count(columns, :dropped))
  (extra, spare) = (count(columns, :extra), count(columns, :spare))
  off_pitch = count(columns, :carried) + wrong
  paired = count(columns, :right) + off_pitch + count(columns, :blank)
  played == paired + dropped
    and written == paired + extra + spare
    and columns.size == played + extra + spare
    and min(dropped, 1) <= slips(columns) - wrong - 2 * extra - spare <= dropped
    and columns.sum(column => column.cost()) == slip_cost * slips(columns) + off_pitch
}

// With nothing dropped or extra, each written note is simply under the played one in its place.
pub spec fn is_in_step(melody: [Note], answer: [Note?], columns: [Column]) -> Bool {
  columns.size <= min(min(melody.size, answer.size), most_notes) and every i in 0..columns.size {
    columns[i] == pair(melody, answer, in_step(melody, answer, i))
  }
}

spec fn in_step(melody: [Note], answer: [Note?], at: Int) -> Cursor {
  require 0 <= at <= min(melody.size, answer.size) and at <= most_notes

  Cursor {
    played: at,
    written: at,
    shift: shift_before(melody, answer, at),
    follows_blank: at > 0 and answer[at - 1] is none,
  }
}

// How far above the melody the last note before `at` was written, if each is in its own place.
spec fn shift_before(melody: [Note], answer: [Note?], at: Int) -> Distance {
  require 0 <= at <= min(melody.size, answer.size)
  decreases at

  if at == 0 { return 0 }
  if answer[at - 1] is some(note) { return note - melody[at - 1] }
  shift_before(melody, answer, at - 1)
}

// How much of the melody and the answer has been lined up, and all that matters about how.
data Cursor {
  played: Position = 0,
  written: Position = 0,
  // How far above the melody the answer was, at the last note that's in both.
  shift: Distance = 0,
  follows_gap: Bool = false,
  // Whether there's been a blank since that note.
  follows_blank: Bool = false,
}

// Whether the melody's last note was written, with no blank since, so that a leap can start there.
fn Cursor.follows_note(self) -> Bool { @played > 0 and not @follows_gap and not @follows_blank }

fn Cursor.is_within(self, melody: [Note], answer: [Note?]) -> Bool {
  // Where a leap can start, the shift leads from the last played note to a note that was written
  // for it.
  @played <= melody.size
    and @written <= answer.size
    and (not @follows_note() or 0 <= melody[@played - 1] + @shift <= top_note)
}

// Each column uses up some of this, which is why the search ends.
fn Cursor.room_left(self) -> Int { 2 * most_notes - @played - @written }

spec fn cost_from(melody: [Note], answer: [Note?], cursor: Cursor) -> Int {
  require cursor.is_within(melody, answer)

  least_cost(melody[cursor.played..], answer[cursor.written..], cursor.shift, cursor.follows_gap)
}

fn Cursor.after(self, column: Column) -> Cursor {
  require column.played is none or @played < most_notes
  require column.mark == :dropped or @written < most_notes

  match (column.played, column.written) {
    (some(played), some(written)) => Cursor {
      played: @played + 1,
      written: @written + 1,
      shift: written - played,
    }
    (some(_), none) if column.mark == :blank => Cursor {
      played: @played + 1,
      written: @written + 1,
      shift: @shift,
      follows_blank: true,
    }
    (some(_), none) => Cursor { ..self, played: @played + 1, follows_gap: true }
    (none, some(_)) => Cursor { ..self, written: @written + 1 }
    (none, none) => Cursor { ..self, written: @written + 1, follows_blank: true }
  }
}

fn pair(melody: [Note], answer: [Note?], cursor: Cursor) -> Column {
  require cursor.is_within(melody, answer)
  require cursor.played < melody.size and cursor.written < answer.size

  Cursor { played: position, follows_gap, .. } = cursor
  played = melody[position]
  written = answer[cursor.written]
    else return Column { position, played, written: none, mark: :blank, leap: none, follows_gap }
  shift = written - played
  mark: Mark = if shift == 0 { :right } else if shift == cursor.shift { :carried } else { :wrong }

  var leap: Hearing? = none
  if cursor.follows_note() {
    size = played - melody[position - 1]
    leap = Hearing { played: size, written: size + shift - cursor.shift }
  }

  Column { position, played, written, mark, leap, follows_gap }
}

fn drop(melody: [Note], cursor: Cursor) -> Column {
  require cursor.played < melody.size

  Cursor { played: position, follows_gap, .. } = cursor
  played = melody[position]
  Column { position, played, written: none, mark: :dropped, leap: none, follows_gap }
}

fn add(answer: [Note?], cursor: Cursor) -> Column {
  require cursor.written < answer.size

  Cursor { played: position, follows_gap, .. } = cursor
  written = answer[cursor.written]
  mark: Mark = if written is none { :spare } else { :extra }
  Column { position, played: none, written, mark, leap: none, follows_gap }
}

spec fn can_come_next(melody: [Note], answer: [Note?], cursor: Cursor, column: Column) -> Bool {
  require cursor.is_within(melody, answer)

  (has_played, has_written) = (cursor.played < melody.size, cursor.written < answer.size)
  (has_played and has_written and column == pair(melody, answer, cursor))
    or (has_played and column == drop(melody, cursor))
    or (has_written and column == add(answer, cursor))
}

// What it takes to finish from some cursor. `kept` counts the notes and blanks that stay in the
// places that she chose, and is always 0 for an answer with no blank.
data Price { cost: Int = 0, kept: Int = 0 }

spec fn is_price_from(melody: [Note], answer: [Note?], cursor: Cursor, price: Price) -> Bool {
  cursor.is_within(melody, answer)
    and price.cost == cost_from(melody, answer, cursor)
    and price.kept <= cursor.room_left()
}

// Remembers the price of finishing from each cursor, so that none is worked out twice.
type Search { melody: [Note], answer: [Note?], known: Map<Cursor, Price> = Map() }
  where melody.size <= most_notes and answer.size <= most_notes
  claim every cursor, price in @known { is_price_from(@melody, @answer, cursor, price) }

fn Search.is_finished(self, cursor: Cursor) -> Bool {
  cursor.played == @melody.size and cursor.written == @answer.size
}

// Returns the best column to put next, and the price of finishing that way. The functions that
// recurse do as little as they can, so as to fit on the stack.
fn Search.best_column(edit self, cursor: Cursor) -> Choice {
  proved require cursor.is_within(@melody, @answer) and not @is_finished(cursor)
  claim @melody == old @melody and @answer == old @answer
  claim can_come_next(@melody, @answer, cursor, result.0)
  claim is_price_from(@melody, @answer, cursor, result.1)
  claim result.1.cost == result.0.cost() + cost_from(@melody, @answer, cursor.after(result.0))
  decreases 3 * cursor.room_left() + 1

  if cursor.played == @melody.size { return @priced(cursor, add(@answer, cursor)) }
  dropping = @priced(cursor, drop(@melody, cursor))
  if cursor.written == @answer.size { return dropping }

  pairing = @priced(cursor, pair(@melody, @answer, cursor))
  adding = @priced(cursor, add(@answer, cursor))
  best_of(pairing, dropping, adding, @answer.get(cursor.written + 1) is some(none))
}

// A column, and the price of finishing if it comes next.
type Choice = (Column, Price)

// A tie goes to a pair, and then to a dropped note. Just before a blank, though, an extra note goes
// first, or it would come between the blank and its gap.
fn best_of(pairing: Choice, dropping: Choice, adding: Choice, is_before_blank: Bool) -> Choice {
  if is_before_blank { return cheaper(cheaper(pairing, adding), dropping) }
  cheaper(cheaper(pairing, dropping), adding)
}

fn cheaper(first: Choice, second: Choice) -> Choice {
  (held, rival) = (first.1, second.1)
  is_better = rival.cost < held.cost or (rival.cost == held.cost and rival.kept > held.kept)
  if is_better { second } else { first }
}

fn Search.priced(edit self, cursor: Cursor, column: Column) -> Choice {
  proved require cursor.is_within(@melody, @answer)
    and can_come_next(@melody, @answer, cursor, column)
  claim @melody == old @melody and @answer == old @answer
  claim result.0 == column
    and result.1.cost == column.cost() + cost_from(@melody, @answer, cursor.after(column))
    and result.1.kept <= cursor.room_left()
  decreases 3 * cursor.room_left()

  rest = @price_to_finish(cursor.after(column))
  kept = Int(is_kept(@answer, cursor, column))
  (column, Price { cost: column.cost() + rest.cost, kept: kept + rest.kept })
}

fn is_kept(answer: [Note?], cursor: Cursor, column: Column) -> Bool {
  cursor.played == cursor.written
    and column.mark is not :dropped | :extra | :spare
    and answer.has(none)
}

fn Search.price_to_finish(edit self, cursor: Cursor) -> Price {
  proved require cursor.is_within(@melody, @answer)
  claim @melody == old @melody and @answer == old @answer
  claim is_price_from(@melody, @answer, cursor, result)
  decreases 3 * cursor.room_left() + 2

  if @is_finished(cursor) { return Price {} }
  if @known.get(cursor) is some(price) { return price }

  (_, price) = @best_column(cursor)
  @known[cursor] = price
  price
}
