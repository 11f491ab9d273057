import random
import ./column { Column, Hearing }
import ./notation { answer_of, notes }
import ./scale { Note }

fn marks(melody: Str, answer: Str) -> Text {
  align(notes(melody), answer_of(answer)).map(column => column.mark.name).join(" ")
}

expect marks("15432", "15432") == "right right right right right"
expect marks("26543", "25432") == "right wrong carried carried carried"
expect marks("13531", "24642") == "wrong carried carried carried carried"
expect marks("135864", "15864") == "right dropped right right right right"
expect marks("1358", "13458") == "right right extra right right"
expect marks("1356421", "1321") == "right right dropped dropped dropped right right"
expect marks("135", "") == "dropped dropped dropped"
expect marks("", "") == ""

test "a single wrong note is one slip, though the leaps on both sides of it differ" {
  expect marks("13531", "13631") == "right right wrong right right"
}

test "a shift is carried across a dropped note" {
  expect marks("2687535", "257424") == "right wrong carried dropped carried carried carried"
}

test "of two readings with as many slips, the one with more right pitches wins" {
  // This could also be a wrong leap to mi that's carried through, with fa dropped.
  expect marks("12345", "1346") == "right dropped right right wrong"
}

test "a few wrong notes aren't explained away as extra and dropped ones" {
  expect marks("1358", "1234") == "right wrong wrong wrong"
}

test "a dropped note is still found when the answer is padded to the right length" {
  expect marks("135864", "158642") == "right dropped right right right right extra"
}

test "a leap is measured only where both of its ends were written" {
  leaps = align(notes("263758"), answer_of("25247")).map(column => column.leap)
  expect leaps == [
    none,
    Hearing { played: 4, written: 3 },
    Hearing { played: -3, written: -3 },
    none,
    none,
    Hearing { played: 3, written: 3 },
  ]
}

// This tries every way to choose which notes are paired, as one bit for each note.
fn fewest_slips(melody: [Note], answer: [Note]) -> Int {
  var fewest = melody.size + 2 * answer.size
  for played_bits in 0..1 << melody.size {
    for written_bits in 0..1 << answer.size {
      played = chosen(played_bits, melody.size)
      written = chosen(written_bits, answer.size)
      if played.size != written.size { continue }

      var slips = 2 * (answer.size - written.size), shift = 0, next = 0
      for i, at in played {
        offset = answer[written[i]] - melody[at]
        if at > next { slips += 1 }
        if offset != 0 and offset != shift { slips += 1 }
        (shift, next) = (offset, at + 1)
      }

      if next < melody.size { slips += 1 }
      fewest = min(fewest, slips)
    }
  }

  fewest
}

fn chosen(bits: Int, size: Size) -> List<Int> {
  List.filled_by(size, i => Int(i)).filter(i => (bits >> i) & 1 == 1)
}

fn has_padding(melody: [Note], answer: [Note]) -> Bool {
  answer.size == melody.size
    and any at in 0..melody.size { answer[..answer.size - 1] == melody[..at] + melody[at + 1..] }
}

type Phrase = List<Note> where it.size <= 6

test "no way of pairing the notes needs fewer slips, unless the answer is padded" (
  melody: Phrase,
  answer: Phrase,
) {
  columns = align(melody, without_blanks(answer))
  fewest = fewest_slips(melody, answer)
  expect columns.sum(column => column.slips())
    == (if has_padding(melody, answer) and fewest > 1 { 3 } else { fewest })
  expect columns.filter_map(column => column.played) == melody
  expect columns.filter_map(column => column.written) == answer
}

// Every answer that starts on the melody's first note, and takes each leap its way and no further.
fn shrunk_answers(melody: [Note]) -> List<List<Note>> {
  var answers: List<List<Note>> = [[melody[0]]]
  for i in 1..melody.size {
    leap = melody[i] - melody[i - 1]
    sizes = List.filled_by(leap.abs(), less => if leap > 0 { leap - less } else { leap + less })
    answers = answers.flat_map(
      start => sizes.filter_map(size => Note.of(start[i - 1] + size)).map(next => start + [next])
    )
  }

  answers
}

test "an answer that only shrinks is read note for note, unless it's padded or that costs a slip" (
  seed: Int,
) {
  var rng = random.new(seed)
  melody = List.filled_by(Size(rng.between(3, 5)), _ => Note(rng.below(8)))
  for answer in shrunk_answers(melody) {
    written = without_blanks(answer)
    note_for_note = weigh(melody, written, List.filled_by(melody.size, i => some(Int(i)))).slips
    is_cheapest = note_for_note == fewest_slips(melody, answer)
    is_note_for_note = align(melody, written).size == melody.size
    expect is_note_for_note
      == (is_cheapest and not (has_padding(melody, answer) and note_for_note > 1))
  }
}

type Answer = List<Note?> where it.size <= 6

test "each column's place, gap and leap are those of the notes around it" (
  melody: Phrase,
  answer: Answer,
) {
  columns = align(melody, answer)
  for at, column in columns {
    earlier = columns[..at].filter(other => other.played is not none)
    expect column.position == earlier.size
    expect column.follows_gap == (earlier.last()?.mark == :dropped)

    // Only an extra note may come between a leap's two ends.
    before = columns[..at].last_where(other => other.mark != :extra)
    expect column.leap == leap_between(before, column)
  }
}

fn leap_between(before: Column?, column: Column) -> Hearing? {
  from = try before
  Hearing {
    played: (try column.played) - (try from.played),
    written: (try column.written) - (try from.written),
  }
}

test "a blank stands for one note, and a shift is carried across it" {
  expect marks("8343", "845?") == "right wrong carried blank"
  expect marks("15432", "14?21") == "right wrong blank carried carried"
  expect marks("1543", "1?32") == "right blank wrong carried"
  expect marks("1356421", "13?21") == "right right blank dropped dropped right right"
}

test "a spare blank costs one slip, where an extra note costs two" {
  expect marks("1543", "1?543") == "right spare right right right"
  expect marks("56723", "5623?") == "right right dropped right right spare"
}

test "an answer with a blank is never read as padded" {
  expect marks("15432", "1432?") == "right wrong carried carried blank"
  expect marks("56723", "5?233") == "right blank wrong wrong right"
}

test "a tie goes to the places that she chose, however late in the answer they come" {
  expect marks("1543", "1??") == "right blank blank dropped"
  expect marks("1543", "1543??") == "right right right right spare spare"

  // The first blank could stand for the 5, but the second is in that note's own place.
  expect marks("7865", "86??") == "dropped right right spare blank"
  expect marks("5846", "?58?") == "spare right right dropped blank"
}

test "an extra note doesn't come between a blank and the notes that are missing beside it" {
  expect marks("64564547", "75?77?8")
    == "wrong carried blank carried extra blank dropped dropped carried"
}

// What a reading is judged by, in order.
data Weight { slips: Int = 0, off_pitch: Int = 0, moved: Int = 0 }
Weight is Ordered

// `places` has the note of the melody that each note or blank of the answer stands for, if any.
fn weigh(melody: [Note], answer: [Note?], places: [Int?]) -> Weight {
  var weight = Weight {}, shift = 0, next = 0
  for i, place in places {
    if place != Int(i) { weight.moved += 1 }
    at = place else {
      weight.slips += if answer[i] is none { 1 } else { 2 }
      continue
    }

    if at > next { weight.slips += 1 }
    next = at + 1
    offset = (answer[i] else continue) - melody[at]
    if offset != 0 { weight.off_pitch += 1 }
    if offset != 0 and offset != shift { weight.slips += 1 }
    shift = offset
  }

  if next < melody.size { weight.slips += 1 }
  weight
}

// Every way to give `count` entries their places in order, from `first` up to `end`.
fn readings(count: Int, first: Int, end: Int) -> List<List<Int?>> {
  if count == 0 { return [[]] }
  var all = readings(count - 1, first, end).map(rest => [none] + rest)
  for at in first..end {
    all += readings(count - 1, at + 1, end).map(rest => [some(at)] + rest)
  }

  all
}

test "no reading of an answer with a blank is better than the one that's taken" (seed: Int) {
  var rng = random.new(seed)
  for _ in 0..10 {
    // With few notes to choose from, readings often tie.
    melody = List.filled_by(Size(rng.between(3, 6)), _ => Note(rng.below(3)))
    var answer = List.filled_by(Size(rng.between(1, 7)), _ => Note.of(rng.between(-1, 3)))
    answer[rng.below(answer.size)] = none

    entries = align(melody, answer).filter(column => column.mark != :dropped)
    taken = entries.map(column => column.played.map(_ => Int(column.position)))
    weights = readings(answer.size, 0, melody.size).map(places => weigh(melody, answer, places))
    expect weigh(melody, answer, taken) == weights.min()
  }
}
