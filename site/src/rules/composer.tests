import random
import ./notation
import ./scale { Leap, Length, Note }

fn tunes(leap: Leap, length: Length) -> List<Tune> {
  var rng = random.new(1)
  List.filled_by(100, _ => compose(leap, length, edit rng))
}

test "a tune has its leap, stays on the row and never repeats a note" (seed: u32) {
  var rng = random.new(seed)
  for leap in scale.leaps {
    for length in 3..=12 {
      notes = compose(leap, Length(length), edit rng).notes
      expect notes.size == length and notes.all(note => 0 <= note <= 7)
      expect any i in 1..length - 1 { notes[i] - notes[i - 1] == leap }
      expect every i in 1..length { notes[i] != notes[i - 1] }
    }
  }
}

test "the same leap gives many tunes, with the leap in every inner place" {
  found = tunes(Leap(each(-7, -4, 1, 3, 6)), 6)
  expect Set.of(found.map(tune => tune.notes)).size >= 60
  expect Set.of(found.map(tune => tune.landing)).size == 4
}

test "most tunes start and end on do, mi or sol" {
  found = tunes(Leap(each(-5, 2, 4)), 7)
  expect found.count(tune => tune.notes[0] is 0 | 2 | 4 | 7) >= 80
  expect found.count(tune => tune.notes[6] is 0 | 2 | 4 | 7) >= 80
}

test "with any leap, tunes are varied and mostly start and end on do, mi or sol" {
  for leap in scale.leaps {
    found = tunes(leap, 7)
    expect Set.of(found.map(tune => tune.notes)).size >= 80
    expect found.count(tune => tune.notes[0] is 0 | 2 | 4 | 7) >= 70
    expect found.count(tune => tune.notes[6] is 0 | 2 | 4 | 7) >= 70
  }
}

// A tune is the best of several sketches, so this says whether it can be composed at all.
fn is_ever_sketched(leap: Leap, digits: Str) -> Bool {
  var rng = random.new(1)
  sought = notation.notes(digits)
  for _ in 0..20_000 {
    if sketch_freely(leap, 5, rng.between(1, 3), edit rng).notes == sought { return true }
  }

  false
}

test is_ever_sketched {
  4, "15413"  => false
  4, "32151"  => false
  4, "15423"  => true
  -4, "84568" => false
  -4, "84567" => true
  1, "12321"  => true
  2, "13135"  => false
  2, "13243"  => true
}

test "a 3rd or wider that's shrunk by a note, wherever it comes, can be carried on" (seed: u32) {
  var rng = random.new(seed)
  for leap in scale.leaps.filter(leap => leap.abs() >= 2) {
    notes = compose(leap, Length(rng.between(3, 12)), edit rng).notes
    for at in 1..notes.size {
      if notes[at] - notes[at - 1] != leap { continue }
      expect notes[at..].all(note => 0 <= note - leap / leap.abs() <= 7)
    }
  }
}

// These are from before there were tunes on do.
test "a seed gives the tunes that it always has" {
  var rng = random.new(7)
  for (leap, digits) in [
    (1, "2341"), (-1, "437578687658"), (4, "375"), (-7, "36781321"), (2, "532126346345"),
  ] {
    expect compose(Leap(leap), Length(digits.size), edit rng).notes == notation.notes(digits)
  }
}

test "a seed gives the tunes on do that it always has" {
  var rng = random.new(7)
  for (leap, digits) in [
    (1, "1241"), (-1, "135765456548"), (4, "154578"), (-7, "13758121"), (2, "123254687658"),
  ] {
    expect compose_on_do(Leap(leap), Length(digits.size), edit rng).notes == notation.notes(digits)
  }
}

fn tunes_on_do(leap: Leap, length: Length, count: Size = 100) -> List<List<Note>> {
  var rng = random.new(1)
  List.filled_by(count, _ => compose_on_do(leap, length, edit rng).notes)
}

fn moves_of(notes: [Note]) -> List<Int> {
  List.filled_by(notes.size - 1, i => notes[i + 1] - notes[i])
}

test "a tune on do has its leap, and room to carry on from it" (seed: u32) {
  var rng = random.new(seed)
  for leap in scale.leaps {
    length = Length(rng.between(3, 12))
    notes = compose_on_do(leap, length, edit rng).notes
    expect notes.size == length and notes[0] == 0 and notes[length - 1] is 0 | 7
    takeoff = moves_of(notes).find(leap) else panic("it lacks its leap")
    if leap.abs() >= 2 {
      expect notes[takeoff + 1..].all(note => 0 <= note - leap / leap.abs() <= 7)
    }
  }
}

test "three notes on do leave each leap one tune, and only the octave up repeats a note" {
  expected = "181 171 161 151 141 131 121 121 138 148 158 168 178 188".split(' ').list()
  for i, leap in scale.leaps {
    expect tunes_on_do(leap, 3).all(notes => notes == notation.notes(expected[i]))
  }
}

test "from four notes, a tune on do never repeats a note, and only its leap is wider than a 5th" {
  (leap, length) = (scale.leaps[each(0..14)], Length(each(4..=12)))
  for notes in tunes_on_do(leap, length, count: 30) {
    moves = moves_of(notes)
    expect not moves.has(0) and moves.count(move => move.abs() > 4) == Int(leap.abs() > 4)

    // A note follows the leap too, unless it's a leap down in a short tune.
    if leap > 0 or length > 5 { expect moves[..length - 2].has(leap) }
  }
}

test "tunes on do are varied, and more so as they get longer" {
  (length, least) = each((4, 2), (5, 6), (8, 45), (12, 90))
  for leap in scale.leaps {
    expect Set.of(tunes_on_do(leap, Length(length))).size >= least
  }
}

test "tunes on do are no more awkward than the others, and move mostly by steps and 3rds" {
  length = Length(each(4, 6, 8, 12))
  on_do = scale.leaps.flat_map(leap => tunes_on_do(leap, length))
  others = scale.leaps.flat_map(leap => tunes(leap, length)).map(tune => tune.notes)
  expect on_do.sum(notes => awkwardness(notes)) <= others.sum(notes => awkwardness(notes))

  // Ten of the 14 leaps are wider than a 3rd themselves.
  wide = on_do.sum(notes => moves_of(notes).count(move => move.abs() > 2))
  expect wide - 1000 < on_do.size * (length - 2) / 3
}

test "around a 2nd, a tune on do may end on either do" {
  endings = tunes_on_do(Leap(each(1, -1)), 8).map(notes => notes[7])
  expect endings.count(note => note == 0) >= 20 and endings.count(note => note == 7) >= 20
}

expect awkwardness([0, 4, 3, 2, 1, 0]) == 0

// This starts on re, lunges on past sol, and ends on la.
expect awkwardness([1, 4, 5]) == 3 + 2 + 4

// This has a tritone from fa to ti, and then trills.
expect awkwardness([4, 3, 6, 4, 5, 4, 5, 7]) == 6 + 3
