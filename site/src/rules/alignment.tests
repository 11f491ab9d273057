import ./notation { notes }
import ./scale { Note }

fn marks(melody: Str, answer: Str) -> Text {
  align(notes(melody), notes(answer)).map(column => column.mark.name).join(" ")
}

expect marks("15432", "15432") == "right right right right right"
expect marks("26543", "25432") == "right wrong carried carried carried"
expect marks("13531", "24642") == "wrong carried carried carried carried"
expect marks("135864", "15864") == "right dropped right right right right"
expect marks("1358", "13458") == "right right extra right right"
expect marks("1356421", "1321") == "right right dropped dropped dropped right right"
expect marks("135", "") == "dropped dropped dropped"
expect marks("", "") == ""

test "a single wrong note is one slip, though the leaps on both sides of it differ" {
  expect marks("13531", "13631") == "right right wrong right right"
}

test "a shift is carried across a dropped note" {
  expect marks("2687535", "257424") == "right wrong carried dropped carried carried carried"
}

test "of two readings with as many slips, the one with more right pitches wins" {
  // This could also be a wrong leap to mi that's carried through, with fa dropped.
  expect marks("12345", "1346") == "right dropped right right wrong"
}

test "a few wrong notes aren't explained away as extra and dropped ones" {
  expect marks("1358", "1234") == "right wrong wrong wrong"
}

test "a dropped note is still found when the answer is padded to the right length" {
  expect marks("135864", "158642") == "right dropped right right right right extra"
}

test "a leap is measured only where both of its ends were written" {
  leaps = align(notes("263758"), notes("25247")).map(column => column.leap)
  expect leaps == [
    none,
    Hearing { played: 4, written: 3 },
    Hearing { played: -3, written: -3 },
    none,
    none,
    Hearing { played: 3, written: 3 },
  ]
}

// This tries every way to choose which notes are paired, as one bit for each note.
fn fewest_slips(melody: [Note], answer: [Note]) -> Int {
  var fewest = melody.size + 2 * answer.size
  for played_bits in 0..1 << melody.size {
    for written_bits in 0..1 << answer.size {
      played = chosen(played_bits, melody.size)
      written = chosen(written_bits, answer.size)
      if played.size != written.size { continue }

      var slips = 2 * (answer.size - written.size), shift = 0, next = 0
      for i, at in played {
        offset = answer[written[i]] - melody[at]
        if at > next { slips += 1 }
        if offset != 0 and offset != shift { slips += 1 }
        (shift, next) = (offset, at + 1)
      }

      if next < melody.size { slips += 1 }
      fewest = min(fewest, slips)
    }
  }

  fewest
}

fn chosen(bits: Int, size: Size) -> List<Int> {
  List.filled_by(size, i => Int(i)).filter(i => (bits >> i) & 1 == 1)
}

type Phrase = List<Note> where it.size <= 6

test "no way of pairing the notes needs fewer slips, unless the answer is padded" (
  melody: Phrase,
  answer: Phrase,
) {
  columns = align(melody, answer)
  fewest = fewest_slips(melody, answer)
  has_padding = answer.size == melody.size
    and any at in 0..melody.size { answer[..answer.size - 1] == melody[..at] + melody[at + 1..] }

  expect columns.sum(column => column.slips())
    == (if has_padding and fewest > 1 { 3 } else { fewest })
  expect columns.filter_map(column => column.played) == melody
  expect columns.filter_map(column => column.written) == answer
}

test "each column's place, gap and leap are those of the notes around it" (
  melody: Phrase,
  answer: Phrase,
) {
  columns = align(melody, answer)
  for at, column in columns {
    earlier = columns[..at].filter(other => other.played is not none)
    expect column.position == earlier.size
    expect column.follows_gap == (earlier.last()?.mark == :dropped)
    expect column.leap == leap_between(earlier.last(), column)
  }
}

fn leap_between(before: Column?, column: Column) -> Hearing? {
  from = try before
  Hearing {
    played: (try column.played) - (try from.played),
    written: (try column.written) - (try from.written),
  }
}
