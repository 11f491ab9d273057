import random
import ./notation
import ./scale { Leap, Length, Note }

fn tunes(leap: Leap, length: Length) -> List<Tune> {
  var rng = random.new(1)
  List.filled_by(100, _ => compose(leap, length, edit rng))
}

test "a tune has its leap, stays on the row and never repeats a note" (seed: u32) {
  var rng = random.new(seed)
  for leap in scale.leaps {
    for length in 3..=12 {
      notes = compose(leap, Length(length), edit rng).notes
      expect notes.size == length and notes.all(note => 0 <= note <= 7)
      expect any i in 1..length - 1 { notes[i] - notes[i - 1] == leap }
      expect every i in 1..length { notes[i] != notes[i - 1] }
    }
  }
}

test "the same leap gives many tunes, with the leap in every inner place" {
  found = tunes(Leap(each(-7, -4, 1, 3, 6)), 6)
  expect Set.of(found.map(tune => tune.notes)).size >= 60
  expect Set.of(found.map(tune => tune.landing)).size == 4
}

test "most tunes start and end on do, mi or sol" {
  found = tunes(Leap(each(-5, 2, 4)), 7)
  expect found.count(tune => tune.notes[0] is 0 | 2 | 4 | 7) >= 80
  expect found.count(tune => tune.notes[6] is 0 | 2 | 4 | 7) >= 80
}

test "with any leap, tunes are varied and mostly start and end on do, mi or sol" {
  for leap in scale.leaps {
    found = tunes(leap, 7)
    expect Set.of(found.map(tune => tune.notes)).size >= 80
    expect found.count(tune => tune.notes[0] is 0 | 2 | 4 | 7) >= 70
    expect found.count(tune => tune.notes[6] is 0 | 2 | 4 | 7) >= 70
  }
}

// A tune is the best of several sketches, so this says whether it can be composed at all.
fn is_ever_sketched(leap: Leap, digits: Str) -> Bool {
  var rng = random.new(1)
  sought = notation.notes(digits)
  for _ in 0..20_000 {
    if sketch(leap, 5, rng.between(1, 3), edit rng).notes == sought { return true }
  }

  false
}

test is_ever_sketched {
  4, "15413"  => false
  4, "32151"  => false
  4, "15423"  => true
  -4, "84568" => false
  -4, "84567" => true
  1, "12321"  => true
  2, "13135"  => false
  2, "13243"  => true
}

test "a 3rd or wider that's shrunk by a note, wherever it comes, can be carried on" (seed: u32) {
  var rng = random.new(seed)
  for leap in scale.leaps.filter(leap => leap.abs() >= 2) {
    notes = compose(leap, Length(rng.between(3, 12)), edit rng).notes
    for at in 1..notes.size {
      if notes[at] - notes[at - 1] != leap { continue }
      expect notes[at..].all(note => 0 <= note - leap / leap.abs() <= 7)
    }
  }
}

expect awkwardness([0, 4, 3, 2, 1, 0]) == 0

// This starts on re, lunges on past sol, and ends on la.
expect awkwardness([1, 4, 5]) == 3 + 2 + 4

// This has a tritone from fa to ti, and then trills.
expect awkwardness([4, 3, 6, 4, 5, 4, 5, 7]) == 6 + 3
