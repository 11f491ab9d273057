// Puts a diagnosis into words.
import ./column { Column }
import ./diagnosis { Diagnosis, Kind, Mistake }
import ./scale { Distance, Names, Note }

must not panic

pub table interval(size: Int) -> Str {
  1    => "2nd"
  2    => "3rd"
  3    => "4th"
  4    => "5th"
  5    => "6th"
  6    => "7th"
  7    => "octave"
  else => "unison"
}

// Such as "5th up".
pub fn leap_name(leap: Distance) -> Text {
  if leap == 0 { return "repeated note" }
  "{interval(leap.abs())} {if leap > 0 { "up" } else { "down" }}"
}

// Such as "a 5th up".
pub fn a_leap(leap: Distance) -> Text {
  "{if leap.abs() == 7 { "an" } else { "a" }} {leap_name(leap)}"
}

// Such as "do blank fa".
pub fn spell(notes: [Note?], names: Names) -> Text {
  notes.map(written => written.map(note => names.of(note)) else "blank").join(" ")
}

pub fn verdict(found: Diagnosis) -> Text {
  hearing = found.count(:hearing).with_noun("hearing mistake", "hearing mistakes")
  memory = found.count(:memory).with_noun("memory slip", "memory slips")
  match (found.count(:hearing), found.count(:memory)) {
    (0, 0) => "Every note right"
    (_, 0) => hearing
    (0, _) => memory
    else => "{hearing} and {memory}"
  }
}

// Such as "Leap too small ×2, Dropped note".
pub fn list_kinds(kinds: [Kind]) -> Text {
  if kinds.is_empty() { return "Every note right" }
  var parts = List<Text>()
  for kind in Set.of(kinds) {
    count = kinds.count(other => other == kind)
    parts.push(if count == 1 { kind.label } else { "{kind.label} ×{count}" })
  }

  parts.join(", ")
}

pub fn tally(found: Diagnosis) -> Text {
  length = found.columns.count(column => column.played is not none)
  right = found.columns.count(column => column.mark == :right)
  carried = found.columns.count(column => column.mark == :carried)
  on_pitch = "{right} of {length} notes on pitch"
  if carried == 0 { "{on_pitch}." } else { "{on_pitch}, and {carried} more with the right leap." }
}

pub fn explain(found: Diagnosis, mistake: Mistake, names: Names) -> Text {
  proved require found.mistakes.has(mistake)

  column = found.columns[mistake.start]
  played = column.played.map(note => names.of(note)) else ""
  written = column.written.map(note => names.of(note)) else "a blank"
  number = column.position + 1

  match mistake.kind {
    :wrong_direction | :shrunk | :stretched => misheard(column, names) + aftermath(found, mistake)
    :wrong_entry =>
      "Note {number} was {played}, and you wrote {written}." + aftermath(found, mistake)
    :dropped_note if column.has_blank() =>
      "You left a blank for note {number}, {played}. That doesn't count against the others."
    :dropped_note => "You left out note {number}, {played}. That doesn't count against the others."
    :extra_note if column.position == 0 => "You added {written} before the tune began."
    :extra_note => "You added {written} after note {column.position}."
    :lost_opening | :lost_middle | :lost_ending | :lost_tune =>
      forgotten(found.columns[mistake.start..mistake.end], names)
  }
}

fn misheard(column: Column, names: Names) -> Text {
  proved require column.leap is not none

  (some(leap), some(landing)) = (column.leap, column.played) else never
  if leap.played == 0 {
    return "The tune stayed on {names.of(landing)}. You wrote {a_leap(leap.written)}."
  }

  span = "{names.of(Note(landing - leap.played))} to {names.of(landing)}"
  "The tune went {a_leap(leap.played)}, from {span}. You wrote {a_leap(leap.written)}."
}

// Reassures her about the notes that a wrong one carried off with it.
fn aftermath(found: Diagnosis, mistake: Mistake) -> Text {
  proved require found.mistakes.has(mistake)

  later = found.columns[mistake.end..]
  match later.find_where(column => column.mark != :carried) else later.size {
    0 => ""
    1 => " The next note is off pitch only because of that."
    count => " The next {count} notes are off pitch only because of that."
  }
}

fn forgotten(stretch: [Column], names: Names) -> Text {
  proved require not stretch.is_empty()

  played = stretch.filter_map(column => column.played).map(note => names.of(note))
  first = stretch[0].position + 1
  last = first + played.size - 1
  "Notes {first} {if played.size == 2 { "and" } else { "to" }} {last} were {played.join(" ")}. {outcome(stretch)}, so no leap is blamed."
}

const guessing = "What you wrote there looks like guessing"

// Says what she did about a forgotten stretch.
fn outcome(stretch: [Column]) -> Text {
  // A stretch with no wrong or extra note is never called guessing.
  claim if result == guessing {
    any column in stretch { column.mark is :wrong | :extra }
  }

  if stretch.all(column => column.has_blank()) {
    "You left a blank for each"
  } else if stretch.any(column => column.has_blank()) {
    "You left a blank there"
  } else if stretch.all(column => column.written is none) {
    "You left them out"
  } else if stretch.any(column => column.mark is :wrong | :extra) {
    guessing
  } else {
    "You left out {stretch.count(column => column.mark == :dropped)} of them"
  }
}
