import random
import ./alignment { without_blanks }
import ./composer { Tune }
import ./notation { attempt }
import ./scale { Note }

fn lengths_after(attempts: [Attempt]) -> List<Int> {
  var progress = Progress {}, lengths = List<Int>()
  for next in attempts {
    progress.record(next)
    lengths.push(progress.memory.length)
  }

  lengths
}

test "tunes grow after two that are held, and shrink after one that slips" {
  (held, slipped) = (attempt("2654", "2654"), attempt("2654", "264"))
  expect lengths_after([held, held, held, slipped, held, held]) == [4, 5, 5, 4, 4, 5]
  expect lengths_after(List.filled(3, slipped)) == [3, 3, 3]
  expect lengths_after(List.filled(30, held)).last() == 12
}

test "a misheard leap doesn't hold the length back" {
  expect lengths_after(List.filled(4, attempt("2654", "2543"))) == [4, 5, 5, 6]
}

test "a tune that took three listens leaves the length alone" {
  (twice, thrice) = (attempt("2654", "2654", listens: 2), attempt("2654", "2654", listens: 3))
  expect lengths_after([twice, thrice, thrice, twice]) == [4, 4, 4, 5]
}

test "forgetting makes no trouble for any leap" {
  var progress = Progress {}
  progress.record(attempt("1356421", each("", "1321", "136421", "1328721")))
  expect progress.ear.troubles() == []
}

test "a missed leap is left tricky, though the same leap is heard right later in the tune" {
  var progress = Progress {}
  progress.record(attempt("5432", "5654"))
  expect progress.history[0].mistakes == [:wrong_direction]
  expect progress.ear.troubles() == [-1] and progress.ear.trouble(-1) == 2
}

test "where a miss falls among the right hearings makes no difference to the trouble" {
  var progress = Progress {}
  progress.record(attempt("65432", each("67654", "65654", "65454", "65434")))
  expect progress.ear.troubles() == [-1] and progress.ear.trouble(-1) == 2
}

test "right hearings beside a miss still clear the trouble from earlier tunes" {
  var progress = Progress {}
  progress.record(attempt("543", "554"))
  expect progress.ear.trouble(-1) == 3
  progress.record(attempt("5432", "5654"))
  expect progress.ear.trouble(-1) == 3 - 2 + 2
}

test "a blank is held against her memory, and the leap that she shrank against her ear" {
  var progress = Progress {}
  progress.record(attempt("8343", each("845?", "84??")))
  expect progress.ear.troubles() == [-5] and progress.ear.trouble(-5) == 3
  expect progress.memory.length == 3
}

test "coming in on the wrong note after a blank makes no leap tricky" {
  var progress = Progress {}
  progress.record(attempt("1543", "1?32"))
  expect progress.history[0].mistakes == [:dropped_note, :wrong_entry]
  expect progress.ear.troubles() == []
}

test "missing the repeated note of 188 is held against no leap" {
  var progress = Progress {}
  progress.record(attempt("188", "187"))
  expect progress.ear.troubles() == [] and progress.memory.length == 4
}

test "the history keeps the latest 2,000 tunes, and goes on counting" {
  var progress = Progress {}
  for _ in 0..2005 { progress.record(attempt("2654", "2543")) }
  expect progress.history.size == 2000 and progress.history[0].number == 6
  expect progress.tunes_done() == 2005 and progress.history[1999].mistakes == [:shrunk]
}

// Plays sixty tunes to a made-up listener, and returns the last forty with where she ended up.
fn practice(seed: Int, listener: fn(Tune) -> List<Note>) -> (List<Tune>, Progress) {
  var rng = random.new(seed), progress = Progress {}, tunes = List<Tune>()
  for _ in 0..60 {
    tune = progress.next_tune(none, false, edit rng)
    answer = Answer(without_blanks(listener(tune)))
    progress.record(Attempt { melody: Melody(tune.notes), leap: tune.leap, answer, listens: 1 })
    tunes.push(tune)
  }

  (tunes[20..], progress)
}

// She hears each rise of a fifth or more as one note smaller, and carries on from there.
fn shrink_wide_rises(tune: Tune) -> List<Note> {
  var answer: List<Note> = [tune.notes[0]]
  for i in 1..tune.notes.size {
    leap = tune.notes[i] - tune.notes[i - 1]
    heard = if leap >= 4 { leap - 1 } else { leap }
    answer.push((answer[i - 1] + heard).clamp(0, 7))
  }

  answer
}

test "a listener who shrinks wide rises gets tunes full of them, and long ones" {
  (tunes, progress) = practice(each(1..=5), shrink_wide_rises)
  expect tunes.count(tune => tune.leap >= 4) >= 24
  expect progress.ear.troubles()[0] >= 4
  expect progress.memory.length >= 11
}

// She holds six notes, which are the first four and the last two.
fn forget_the_middle(tune: Tune) -> List<Note> {
  if tune.notes.size <= 6 {
    tune.notes
  } else {
    tune.notes[..4] + tune.notes[tune.notes.size - 2..]
  }
}

test "a listener who holds six notes gets tunes of about six, and no troublesome leaps" {
  (tunes, progress) = practice(each(1..=5), forget_the_middle)
  expect tunes.all(tune => tune.notes.size is 6 | 7)
  expect progress.ear.troubles() == []
}
