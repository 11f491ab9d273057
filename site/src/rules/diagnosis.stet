// Turns an alignment into named mistakes, each of which is put down to hearing or to memory.
import ./alignment
import ./column { Column, Hearing, follows_extra, most_notes }
import ./scale { Leap, Note }

// This many missed notes together suggest guessing, and not mishearing.
const string_of_wrong_notes = 3

pub type Cause = hearing | memory

pub table Kind    | cause: Cause | label: Str {
  wrong_direction | :hearing     | "Wrong direction"
  shrunk          | :hearing     | "Leap too small"
  stretched       | :hearing     | "Leap too big"
  wrong_entry     | :hearing     | "Came in on the wrong note"
  dropped_note    | :memory      | "Dropped note"
  extra_note      | :memory      | "Extra note"
  lost_opening    | :memory      | "Forgotten opening"
  lost_middle     | :memory      | "Forgotten middle"
  lost_ending     | :memory      | "Forgotten ending"
  lost_tune       | :memory      | "Forgotten tune"
}

// It covers the columns from `start` up to, but not including, `end`.
pub data Mistake { kind: Kind, start: Size, end: Size }

pub type Diagnosis { pub readonly columns: List<Column>, pub readonly mistakes: List<Mistake> }
  claim explains(@mistakes, @columns, 0, @columns.size)

// The mistakes are in order, and each fault from `start` to `end` is in just one of them.
pub spec fn explains(mistakes: [Mistake], columns: [Column], start: Int, end: Int) -> Bool {
  require 0 <= start <= end <= columns.size

  (every it in mistakes { start <= it.start < it.end <= end and fits(it, columns) })
    and (every later in 0..mistakes.size {
      every earlier in 0..later { mistakes[earlier].end <= mistakes[later].start }
    })
    and (every at in start..end {
      if is_faulty(columns[at]) {
        any it in mistakes { it.start <= at < it.end }
      }
    })
}

// A stretch that was left blank is one mistake, whole. Any other lost stretch was forgotten, and
// hides no blank and no leap that was carried on. Anything else is one faulty column, and is named
// for what's wrong with it.
spec fn fits(mistake: Mistake, columns: [Column]) -> Bool {
  require 0 <= mistake.start < mistake.end <= columns.size

  if is_left_blank(columns, mistake.start) {
    return is_whole_gap(columns, mistake.start, mistake.end)
      and if mistake.end == mistake.start + 1 {
        mistake.kind == :dropped_note
      } else {
        mistake.kind.is_lost_stretch()
      }
  }

  if mistake.kind.is_lost_stretch() {
    return is_forgotten(columns[mistake.start..mistake.end])
      and every at in mistake.start..mistake.end {
        not is_carried_on(columns, at) and not columns[at].has_blank()
      }
  }

  column = columns[mistake.start]
  mistake.end == mistake.start + 1 and match mistake.kind {
    :dropped_note => column.mark == :dropped
    :extra_note => column.mark is :extra | :spare
    :wrong_entry => column.mark == :wrong and column.leap is none
    else => column.mark == :wrong and column.leap is some(leap) and kind_of(leap) == mistake.kind
  }
}

// Each note from `start` to `end` is missing, and those on either side aren't.
pub spec fn is_whole_gap(columns: [Column], start: Int, end: Int) -> Bool {
  require 0 <= start < end <= columns.size

  (every at in start..end { is_missing(columns[at]) })
    and (start == 0 or not is_missing(columns[start - 1]))
    and (end == columns.size or not is_missing(columns[end]))
}

pub fn diagnose(melody: [Note], answer: [Note?]) -> Diagnosis {
  proved require melody.size <= most_notes and answer.size <= most_notes

  columns = alignment.align(melody, answer)
  Diagnosis { mistakes: find_mistakes(columns), columns }
}

// Says how a leap was misheard, or gives none if it was right. A leap that's written as a repeated
// note has shrunk to nothing.
pub fn kind_of(leap: Hearing) -> Kind? {
  if leap.written == leap.played { return none }
  if (leap.played > 0 and leap.written < 0) or (leap.played < 0 and leap.written > 0) {
    return :wrong_direction
  }

  if leap.written.abs() < leap.played.abs() { :shrunk } else { :stretched }
}

fn is_faulty(column: Column) -> Bool { column.mark is not :right | :carried }

fn is_missing(column: Column) -> Bool { column.mark is :dropped | :blank }

// Whether this column is in a stretch of missing notes that has a blank in it.
fn is_left_blank(columns: [Column], at: Int) -> Bool {
  require 0 <= at < columns.size

  any blank in 0..columns.size {
    columns[blank].mark == :blank
      and every i in min(at, blank)..=max(at, blank) { is_missing(columns[i]) }
  }
}

// A blank says just what she lost, so only the other faults can suggest that she forgot any more.
fn is_suspect(columns: [Column], at: Int) -> Bool {
  require 0 <= at < columns.size

  columns[at].mark is :wrong | :dropped | :extra and not is_left_blank(columns, at)
}

// A wrong note that she came to from a sound one, and went on from by the right leap, was misheard
// and not guessed. One right leap may be luck, though, if the note after it is wrong again.
fn is_carried_on(columns: [Column], at: Int) -> Bool {
  0 < at < columns.size - 1
    and not is_suspect(columns, at - 1)
    and columns[at].mark == :wrong
    and columns[at + 1].mark == :carried
    and columns.get(at + 2)?.mark != :wrong
}

fn may_be_lapse(columns: [Column], at: Int) -> Bool {
  require 0 <= at < columns.size

  is_suspect(columns, at) and not is_carried_on(columns, at)
}

// One sound note between two possible lapses is likely to be luck, so it doesn't end their run.
fn is_in_run(columns: [Column], at: Int) -> Bool {
  require 0 <= at < columns.size

  is_suspect(columns, at)
    or (0 < at < columns.size - 1
      and not is_faulty(columns[at])
      and may_be_lapse(columns, at - 1)
      and may_be_lapse(columns, at + 1))
}

// What a column is explained along with. Sound notes and spare blanks stand alone.
type Group = blanks | run | alone

fn group_of(columns: [Column], at: Int) -> Group {
  require 0 <= at < columns.size

  if is_left_blank(columns, at) { :blanks } else if is_in_run(columns, at) { :run } else { :alone }
}

// Each stretch that was left blank, and each run of other faults, is explained as a whole.
fn find_mistakes(columns: [Column]) -> List<Mistake> {
  claim explains(result, columns, 0, columns.size)
  claim result.is_empty() == not columns.any(is_faulty)
  claim every at in 0..columns.size {
    if is_only_fault(columns, at) { result == [single_mistake(columns[at], at)] }
  }

  var mistakes = List<Mistake>(), start = 0
  for at in 0..columns.size {
    // The group that's being gathered is from `start` to `at`, and all before it is explained.
    invariant 0 <= start <= at and (at == columns.size) == (start == columns.size)
    invariant explains(mistakes, columns, 0, start)
    invariant if at < columns.size { begins_group(columns, start, at + 1) }
    invariant mistakes.is_empty() == (every i in 0..start { not is_faulty(columns[i]) })
    invariant every i in 0..start {
      if is_only_fault(columns, i) { mistakes == [single_mistake(columns[i], i)] }
    }

    end = at + 1
    if end < columns.size and group_of(columns, end) == group_of(columns, start) { continue }
    mistakes.append(explain_group(columns, start, end))
    start = end
  }

  mistakes
}

// The columns from `start` to `end` are of one group, and the one before them isn't.
spec fn begins_group(columns: [Column], start: Int, end: Int) -> Bool {
  require 0 <= start < end <= columns.size

  (every at in start..end { group_of(columns, at) == group_of(columns, start) })
    and (start == 0 or group_of(columns, start - 1) != group_of(columns, start))
}

pub spec fn is_only_fault(columns: [Column], at: Int) -> Bool {
  require 0 <= at < columns.size

  every i in 0..columns.size { is_faulty(columns[i]) == (i == at) } and not columns[at].follows_gap
}

fn explain_group(columns: [Column], start: Int, end: Int) -> List<Mistake> {
  require 0 <= start < end <= columns.size
  proved require begins_group(columns, start, end)
  proved require end == columns.size or group_of(columns, end) != group_of(columns, start)
  claim explains(result, columns, start, end)

  is_lost = match group_of(columns, start) {
    :blanks => end - start > 1
    :run => is_forgotten(columns[start..end])
    :alone => false
  }

  if is_lost {
    is_at_end = columns[end..].all(column => column.played is none)
    return [Mistake { kind: lost_part(columns[start].position == 0, is_at_end), start, end }]
  }

  var mistakes = List<Mistake>()
  for at in start..end {
    if is_faulty(columns[at]) { mistakes.push(single_mistake(columns[at], at)) }
  }

  mistakes
}

// Someone who gets every size wrong but follows each rise and fall has remembered the tune, so
// that's left to be explained as so many misheard leaps.
fn is_forgotten(run: [Column]) -> Bool {
  has_long_gap = run.any(column => column.mark == :dropped and column.follows_gap)
  missed = run.count(column => column.mark is :wrong | :dropped)
  has_long_gap or (missed >= string_of_wrong_notes and not run.all(keeps_direction))
}

fn keeps_direction(column: Column) -> Bool {
  // Only a leap that was both played and written has a direction to get wrong.
  leap = column.leap else return true
  (leap.played > 0 and leap.written > 0) or (leap.played < 0 and leap.written < 0)
}

table lost_part(is_at_start: Bool, is_at_end: Bool) -> Kind {
  true  | true  => :lost_tune
  true  | false => :lost_opening
  false | true  => :lost_ending
  false | false => :lost_middle
}

fn single_mistake(column: Column, at: Size) -> Mistake {
  require at < Size.largest()

  kind: Kind = match column.mark {
    :dropped | :blank => :dropped_note
    :extra | :spare => :extra_note
    else => if column.leap is some(leap) { kind_of(leap) else :wrong_entry } else { :wrong_entry }
  }

  Mistake { kind, start: at, end: at + 1 }
}

pub fn Kind.is_lost_stretch(self) -> Bool {
  self is :lost_opening | :lost_middle | :lost_ending | :lost_tune
}

// How many of these mistakes are put down to this cause. The history keeps only their kinds.
pub fn Cause.count_in(self, kinds: [Kind]) -> Int { kinds.count(kind => kind.cause == self) }

pub fn Diagnosis.kinds(self) -> List<Kind> { @mistakes.map(mistake => mistake.kind) }

pub fn Diagnosis.count(self, cause: Cause) -> Int { cause.count_in(@kinds()) }

// Whether one of the mistakes says that this leap went the wrong way, or was too small or too big.
pub spec fn Diagnosis.names_as_misheard(self, leap: Leap) -> Bool {
  any it in @mistakes { @is_misheard(it, leap) }
}

spec fn Diagnosis.is_misheard(self, mistake: Mistake, leap: Leap) -> Bool {
  require 0 <= mistake.start < @columns.size

  mistake.kind is :wrong_direction | :shrunk | :stretched
    and @columns[mistake.start].leap?.played == leap
}

pub spec fn is_miss_of(hearing: Hearing, leap: Leap) -> Bool {
  hearing.played == leap and hearing.written != leap
}

spec fn has_direct_leap(columns: [Column], hearing: Hearing) -> Bool {
  any at in 0..columns.size {
    columns[at].leap == hearing and not follows_extra(columns, at)
  }
}

// The leaps that tell us something about the listener's ear. A guess in a forgotten stretch
// doesn't, and nor does the leap by which she gets back to the right pitch after a wrong note, or a
// right one that she only made by way of an extra note.
pub fn Diagnosis.hearings(self) -> List<Hearing> {
  claim every leap: Leap {
    result.any(hearing => is_miss_of(hearing, leap)) == @names_as_misheard(leap)
  }

  claim every hearing in result { @columns.any(column => column.leap == hearing) }
  claim every hearing in result {
    if hearing.written == hearing.played { has_direct_leap(@columns, hearing) }
  }

  var hearings = List<Hearing>()
  for at, column in @columns {
    invariant every sought: Leap {
      hearings.any(hearing => is_miss_of(hearing, sought))
        == any it in @mistakes { it.start < at and @is_misheard(it, sought) }
    }

    leap = column.leap else continue
    is_guess = @mistakes.any(it => it.kind.is_lost_stretch() and it.start <= at < it.end)
    is_recovery = column.mark == :right and leap.written != leap.played
    is_detour = leap.written == leap.played and follows_extra(@columns, at)
    if not is_guess and not is_recovery and not is_detour { hearings.push(leap) }
  }

  hearings
}
