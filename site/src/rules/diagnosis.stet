// Turns an alignment into named mistakes, each of which is put down to hearing or to memory.
import ./alignment { Column, Hearing, most_notes }
import ./scale { Leap, Note }

// This many missed notes together suggest guessing, and not mishearing.
const string_of_wrong_notes = 3

pub type Cause = hearing | memory

pub table Kind    | cause: Cause | label: Str {
  wrong_direction | :hearing     | "Wrong direction"
  shrunk          | :hearing     | "Leap too small"
  stretched       | :hearing     | "Leap too big"
  wrong_entry     | :hearing     | "Came in on the wrong note"
  dropped_note    | :memory      | "Dropped note"
  extra_note      | :memory      | "Extra note"
  lost_opening    | :memory      | "Forgotten opening"
  lost_middle     | :memory      | "Forgotten middle"
  lost_ending     | :memory      | "Forgotten ending"
  lost_tune       | :memory      | "Forgotten tune"
}

// It covers the columns from `start` up to, but not including, `end`.
pub data Mistake { kind: Kind, start: Size, end: Size }

pub type Diagnosis { pub readonly columns: List<Column>, pub readonly mistakes: List<Mistake> }
  claim explains(@mistakes, @columns, 0, @columns.size)

// The mistakes are in order, and each fault from `start` to `end` is in just one of them.
pub spec fn explains(mistakes: [Mistake], columns: [Column], start: Int, end: Int) -> Bool {
  require 0 <= start <= end <= columns.size

  (every it in mistakes { start <= it.start < it.end <= end and fits(it, columns) })
    and (every later in 0..mistakes.size {
      every earlier in 0..later { mistakes[earlier].end <= mistakes[later].start }
    })
    and (every at in start..end {
      if is_faulty(columns[at]) {
        any it in mistakes { it.start <= at < it.end }
      }
    })
}

// A lost stretch was forgotten, and hides no leap that was carried on. Anything else is one faulty
// column, and is named for what's wrong with it.
spec fn fits(mistake: Mistake, columns: [Column]) -> Bool {
  require 0 <= mistake.start < mistake.end <= columns.size

  if mistake.kind.is_lost_stretch() {
    return is_forgotten(columns[mistake.start..mistake.end])
      and every at in mistake.start..mistake.end { not is_carried_on(columns, at) }
  }

  column = columns[mistake.start]
  mistake.end == mistake.start + 1 and match mistake.kind {
    :dropped_note => column.mark == :dropped
    :extra_note => column.mark == :extra
    :wrong_entry => column.mark == :wrong and column.leap is none
    else => column.mark == :wrong and column.leap is some(leap) and kind_of(leap) == mistake.kind
  }
}

pub fn diagnose(melody: [Note], answer: [Note?]) -> Diagnosis {
  proved require melody.size <= most_notes and answer.size <= most_notes

  columns = alignment.align(melody, answer)
  Diagnosis { mistakes: find_mistakes(columns), columns }
}

// Says how a leap was misheard, or gives none if it was right. A leap that's written as a repeated
// note has shrunk to nothing.
pub fn kind_of(leap: Hearing) -> Kind? {
  if leap.written == leap.played { return none }
  if (leap.played > 0 and leap.written < 0) or (leap.played < 0 and leap.written > 0) {
    return :wrong_direction
  }

  if leap.written.abs() < leap.played.abs() { :shrunk } else { :stretched }
}

fn is_faulty(column: Column) -> Bool { column.mark is :wrong | :dropped | :extra }

// A wrong note that she came to from a sound one, and went on from by the right leap, was misheard
// and not guessed. One right leap may be luck, though, if the note after it is wrong again.
fn is_carried_on(columns: [Column], at: Int) -> Bool {
  0 < at < columns.size - 1
    and not is_faulty(columns[at - 1])
    and columns[at].mark == :wrong
    and columns[at + 1].mark == :carried
    and columns.get(at + 2)?.mark != :wrong
}

fn may_be_lapse(columns: [Column], at: Int) -> Bool {
  require 0 <= at < columns.size

  is_faulty(columns[at]) and not is_carried_on(columns, at)
}

// One sound note between two possible lapses is likely to be luck, so it doesn't end their run.
fn is_in_run(columns: [Column], at: Int) -> Bool {
  require 0 <= at < columns.size

  is_faulty(columns[at])
    or (0 < at < columns.size - 1
      and may_be_lapse(columns, at - 1)
      and may_be_lapse(columns, at + 1))
}

// Each run of faulty columns is explained as a whole.
fn find_mistakes(columns: [Column]) -> List<Mistake> {
  claim explains(result, columns, 0, columns.size)
  claim result.is_empty() == not columns.any(is_faulty)
  claim every at in 0..columns.size {
    if is_only_fault(columns, at) { result == [single_mistake(columns[at], at)] }
  }

  var mistakes = List<Mistake>(), start = 0
  for end in 0..=columns.size {
    // The run that's being gathered is from `start` to `end`, and all before it is explained.
    invariant 0 <= start <= end and (end > columns.size) == (start > columns.size)
    invariant explains(mistakes, columns, 0, min(start, columns.size))
    invariant every at in start..end { is_in_run(columns, at) }
    invariant mistakes.is_empty()
      == (every at in 0..min(start, columns.size) { not is_faulty(columns[at]) })
    invariant every at in 0..columns.size {
      if is_only_fault(columns, at) and at < start { mistakes == [single_mistake(columns[at], at)] }
    }

    if end < columns.size and is_in_run(columns, end) { continue }
    mistakes.append(explain_run(columns, start, end))
    start = end + 1
  }

  mistakes
}

pub spec fn is_only_fault(columns: [Column], at: Int) -> Bool {
  require 0 <= at < columns.size

  every i in 0..columns.size { is_faulty(columns[i]) == (i == at) } and not columns[at].follows_gap
}

fn explain_run(columns: [Column], start: Int, end: Int) -> List<Mistake> {
  require 0 <= start <= end <= columns.size
  proved require every at in start..end { is_in_run(columns, at) }
  claim explains(result, columns, start, end)

  if is_forgotten(columns[start..end]) {
    return [Mistake { kind: lost_part(start == 0, end == columns.size), start, end }]
  }

  var mistakes = List<Mistake>()
  for at in start..end {
    if is_faulty(columns[at]) { mistakes.push(single_mistake(columns[at], at)) }
  }

  mistakes
}

// Someone who gets every size wrong but follows each rise and fall has remembered the tune, so
// that's left to be explained as so many misheard leaps.
fn is_forgotten(run: [Column]) -> Bool {
  has_long_gap = run.any(column => column.mark == :dropped and column.follows_gap)
  missed = run.count(column => column.mark is :wrong | :dropped)
  has_long_gap or (missed >= string_of_wrong_notes and not run.all(keeps_direction))
}

fn keeps_direction(column: Column) -> Bool {
  // Only a leap that was both played and written has a direction to get wrong.
  leap = column.leap else return true
  (leap.played > 0 and leap.written > 0) or (leap.played < 0 and leap.written < 0)
}

table lost_part(is_at_start: Bool, is_at_end: Bool) -> Kind {
  true  | true  => :lost_tune
  true  | false => :lost_opening
  false | true  => :lost_ending
  false | false => :lost_middle
}

fn single_mistake(column: Column, at: Size) -> Mistake {
  require at < Size.largest()

  kind: Kind = match column.mark {
    :dropped => :dropped_note
    :extra => :extra_note
    else => if column.leap is some(leap) { kind_of(leap) else :wrong_entry } else { :wrong_entry }
  }

  Mistake { kind, start: at, end: at + 1 }
}

pub fn Kind.is_lost_stretch(self) -> Bool {
  self is :lost_opening | :lost_middle | :lost_ending | :lost_tune
}

pub fn Diagnosis.count(self, cause: Cause) -> Int {
  @mistakes.count(mistake => mistake.kind.cause == cause)
}

// Whether one of the mistakes says that this leap went the wrong way, or was too small or too big.
pub spec fn Diagnosis.names_as_misheard(self, leap: Leap) -> Bool {
  any it in @mistakes { @is_misheard(it, leap) }
}

spec fn Diagnosis.is_misheard(self, mistake: Mistake, leap: Leap) -> Bool {
  require 0 <= mistake.start < @columns.size

  mistake.kind is :wrong_direction | :shrunk | :stretched
    and @columns[mistake.start].leap?.played == leap
}

pub spec fn is_miss_of(hearing: Hearing, leap: Leap) -> Bool {
  hearing.played == leap and hearing.written != leap
}

spec fn has_direct_leap(columns: [Column], hearing: Hearing) -> Bool {
  any at in 0..columns.size {
    columns[at].leap == hearing and not alignment.follows_extra(columns, at)
  }
}

// The leaps that tell us something about the listener's ear. A guess in a forgotten stretch
// doesn't, and nor does the leap by which she gets back to the right pitch after a wrong note, or a
// right one that she only made by way of an extra note.
pub fn Diagnosis.hearings(self) -> List<Hearing> {
  claim every leap: Leap {
    result.any(hearing => is_miss_of(hearing, leap)) == @names_as_misheard(leap)
  }

  claim every hearing in result {
    if hearing.written == hearing.played { has_direct_leap(@columns, hearing) }
  }

  var hearings = List<Hearing>()
  for at, column in @columns {
    invariant every sought: Leap {
      hearings.any(hearing => is_miss_of(hearing, sought))
        == any it in @mistakes { it.start < at and @is_misheard(it, sought) }
    }

    leap = column.leap else continue
    is_guess = @mistakes.any(it => it.kind.is_lost_stretch() and it.start <= at < it.end)
    is_recovery = column.mark == :right and leap.written != leap.played
    is_detour = leap.written == leap.played and alignment.follows_extra(@columns, at)
    if not is_guess and not is_recovery and not is_detour { hearings.push(leap) }
  }

  hearings
}
