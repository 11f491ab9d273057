import random
import ./scale { Leap, Length, Note }

fn tunes(leap: Leap, length: Length) -> List<Tune> {
  var rng = random.new(1)
  List.filled_by(100, _ => compose(leap, length, edit rng))
}

test "a tune has its leap, stays on the row and never repeats a note" (seed: u32) {
  var rng = random.new(seed)
  for leap in scale.leaps {
    for length in 3..=12 {
      notes = compose(leap, Length(length), edit rng).notes
      expect notes.size == length and notes.all(note => 0 <= note <= 7)
      expect any i in 1..length - 1 { notes[i] - notes[i - 1] == leap }
      expect every i in 1..length { notes[i] != notes[i - 1] }
    }
  }
}

test "the same leap gives many tunes, with the leap in every inner place" {
  found = tunes(Leap(each(-7, -4, 1, 3, 6)), 6)
  expect Set.of(found.map(tune => tune.notes)).size >= 60
  expect Set.of(found.map(tune => tune.landing)).size == 4
}

test "most tunes start and end on do, mi or sol" {
  found = tunes(Leap(each(-5, 2, 4)), 7)
  expect found.count(tune => tune.notes[0] is 0 | 2 | 4 | 7) >= 80
  expect found.count(tune => tune.notes[6] is 0 | 2 | 4 | 7) >= 80
}

expect awkwardness([0, 4, 3, 2, 1, 0]) == 0

// This starts on re, lunges on past sol, and ends on la.
expect awkwardness([1, 4, 5]) == 3 + 2 + 4

// This has a tritone from fa to ti, and then trills.
expect awkwardness([4, 3, 6, 4, 5, 4, 5, 7]) == 6 + 3
