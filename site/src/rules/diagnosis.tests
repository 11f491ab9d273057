import random
import ./alignment { without_blanks }
import ./composer
import ./notation { answer_of, notes }
import ./scale { Note }

fn found(melody: Str, answer: Str) -> Text {
  mistakes = diagnose(notes(melody), answer_of(answer)).mistakes
  mistakes.map(it => "{it.kind.name} {it.start}..{it.end}").join(", ")
}

fn heard(melody: Str, answer: Str) -> List<(Int, Int)> {
  diagnose(notes(melody), answer_of(answer)).hearings().map(leap => (leap.played, leap.written))
}

expect found("15432", "15432") == ""

test "a misheard leap is named by its direction and its size" {
  expect found("26543", "25432") == "shrunk 1..2"
  expect found("26543", "27654") == "stretched 1..2"
  expect found("73456", "74567") == "shrunk 1..2"
  expect found("73456", "72345") == "stretched 1..2"
  expect found("46565", "42121") == "wrong_direction 1..2"
  expect found("45676", "44565") == "shrunk 1..2"
  expect found("13531", "24642") == "wrong_entry 0..1"
}

test "a dropped note or an extra one is a mistake by itself" {
  expect found("135864", "15864") == "dropped_note 1..2"
  expect found("135864", "35864") == "dropped_note 0..1"
  expect found("135864", "13586") == "dropped_note 5..6"
  expect found("1358", "13458") == "extra_note 2..3"
  expect found("135", "135888") == "extra_note 3..4, extra_note 4..5, extra_note 5..6"
}

test "a dropped note spoils no others when the answer is filled out to the right length" {
  expect found("56723", "56233") == "dropped_note 2..3, extra_note 5..6"
  expect found("35876", "38765") == "dropped_note 1..2, extra_note 5..6"
  expect found("8345", "3455") == "dropped_note 0..1, extra_note 4..5"
  expect found("5723", "5732") == "dropped_note 2..3, extra_note 4..5"
}

test "one hearing mistake stays so, though it could be a dropped note and one to fill out" {
  expect found("83456", "84567") == "shrunk 1..2" and heard("83456", "84567")[0] == (-5, -4)
  expect found("5723", "5733") == "shrunk 2..3" and heard("5723", "5733")[1] == (-5, -4)
  expect found("2345", "3456") == "wrong_entry 0..1"
}

test "a stretch that's left out is named by where it was" {
  expect found("1356421", "13421") == "lost_middle 2..4"
  expect found("1356421", "6421") == "lost_opening 0..3"
  expect found("1356421", "1356") == "lost_ending 4..7"
  expect found("1356421", "") == "lost_tune 0..7"
}

test "a string of wrong notes is one forgotten stretch, and says nothing about the ear" {
  expect found("1356421", "1328721") == "lost_middle 2..5"
  expect heard("1356421", "1328721") == [(2, 2), (-1, -1)]
}

test "one lucky guess doesn't split a forgotten stretch" {
  expect found("13564721", "134") == "lost_ending 2..8"
}

test "a middle of four wild guesses is nearly always put down to memory" {
  var rng = random.new(1), caught = 0
  for _ in 0..500 {
    tune = composer.compose(scale.leaps[rng.below(14)], 8, edit rng).notes
    var answer = copy tune
    for i in 2..6 { answer[i] = Note((tune[i] + rng.between(1, 7)) % 8) }
    if diagnose(tune, without_blanks(answer)).count(:memory) > 0 { caught += 1 }
  }

  expect caught >= 425
}

test "two wrong leaps with a right leap between them are two hearing mistakes" {
  expect found("26543", "25454") == "shrunk 1..2, wrong_direction 3..4"
}

test "two slips with a right note between them stay two slips" {
  expect found("1356421", "1366321") == "stretched 2..3, stretched 4..5"
  expect found("1356421", "13621") == "dropped_note 2..3, dropped_note 4..5"
}

test "two wrong leaps in a row are still put down to hearing" {
  expect found("1356421", "1328421") == "wrong_direction 2..3, stretched 3..4"
}

test "shrinking every leap, but following the shape, is put down to hearing" {
  expect found("1358", "1234") == "shrunk 1..2, shrunk 2..3, shrunk 3..4"
  expect found("1358", "4567") == "wrong_entry 0..1, shrunk 1..2, shrunk 2..3, shrunk 3..4"
}

test "an answer that only shrinks is read note for note, though it could be slid along" {
  expect found("1358", "1235") == "shrunk 1..2, shrunk 2..3, shrunk 3..4"
  expect found("8641", "8764") == "shrunk 1..2, shrunk 2..3, shrunk 3..4"
  expect found("35724", "34512") == "shrunk 1..2, shrunk 2..3, shrunk 3..4, shrunk 4..5"
  expect found("136468", "124345")
    == "shrunk 1..2, shrunk 2..3, shrunk 3..4, shrunk 4..5, shrunk 5..6"
}

test "it isn't read so if it's padded, or if another reading has fewer slips" {
  expect found("153", "132") == "dropped_note 1..2, extra_note 3..4"
  expect found("1358758", "1235435") == "extra_note 1..2, wrong_direction 4..5, dropped_note 7..8"
}

test "a misheard leap and a dropped note in one answer are told apart" {
  expect found("2687535", "257424") == "shrunk 1..2, dropped_note 3..4"
}

test "a dropped or extra note doesn't turn shrunk leaps beside it into guessing" {
  expect found("147865", "135643") == "shrunk 1..2, shrunk 2..3"
  expect found("147865", "13543") == "shrunk 1..2, shrunk 2..3, dropped_note 3..4"
  expect heard("147865", "13543") == [(3, 2), (3, 2), (-1, -1)]
  expect found("1583", "13425") == "shrunk 1..2, shrunk 2..3, shrunk 3..4, extra_note 4..5"
}

test "a wrong leap that's carried on is a hearing mistake, however near a forgotten stretch" {
  expect found("568467543", "8578654") == "lost_opening 0..2, shrunk 3..4"
  expect heard("568467543", "8578654").first() == (-4, -3)
  expect found("834653125", "8454236") == "shrunk 1..2, lost_middle 3..5"
  expect found("15468", "143") == "shrunk 1..2, lost_ending 3..5"
}

test "carried leaps count as heard, and a recovery doesn't count at all" {
  expect heard("26543", "25432") == [(4, 3), (-1, -1), (-1, -1), (-1, -1)]
  expect heard("13531", "13631") == [(2, 2), (2, 3), (-2, -2)]
}

test "a wrong leap that lands on the right pitch is finding her place again" {
  expect found("1545123", "1434123") == "shrunk 1..2"
}

test "a leap with an extra note inside it isn't heard right, but may be misheard" {
  expect found("1543", "14543") == "extra_note 1..2"
  expect heard("1543", "14543") == [(-1, -1), (-1, -1)]
  expect found("2643", "25832") == "shrunk 1..2, extra_note 2..3"
  expect heard("2643", "25832") == [(4, 3), (-1, -1)]
  expect found("3184", "31673") == "extra_note 2..3, shrunk 3..4"
  expect heard("3184", "31673") == [(-2, -2), (7, 6), (-4, -4)]
}

type Melody = List<Note> where 3 <= it.size <= 12

test "any stretch that's left out is one mistake of memory" (melody: Melody) {
  for from in 0..melody.size - 1 {
    for to in from + 2..=melody.size {
      found = diagnose(melody, without_blanks(melody[..from] + melody[to..]))
      expect found.mistakes is [only] and only.kind.is_lost_stretch()
      expect found.columns.count(column => column.mark == :right) == melody.size - (to - from)
    }
  }
}

// One mistake of hearing puts a run of notes off pitch, all by the same amount, and no others.
fn is_off_in_one_run(melody: [Note], answer: [Note]) -> Bool {
  offsets = List.filled_by(melody.size, i => answer[i] - melody[i])
  first = offsets.find_where(offset => offset != 0) else return false
  last = offsets.find_last_where(offset => offset != 0) else return false
  offsets[first..last + 1].all(offset => offset == offsets[first])
}

test "any note that's dropped and made up for at the end is just those two slips" (
  melody: Melody,
  padding: Note,
) {
  for at in 0..melody.size {
    answer = melody[..at] + melody[at + 1..] + [padding]
    if answer == melody { continue }
    Diagnosis { columns, mistakes } = diagnose(melody, without_blanks(answer))
    if is_off_in_one_run(melody, answer) {
      expect mistakes is [only] and only.kind.cause == :hearing
    } else {
      expect mistakes.map(mistake => mistake.kind) == [:dropped_note, :extra_note]
      expect columns[mistakes[0].start].played == melody[at] and mistakes[1].start == melody.size
      expect columns.count(column => column.mark == :right) == melody.size - 1
    }
  }
}

type Answer = List<Note?> where it.size <= 15

test "mistakes are in order, and each fault is in just one" (melody: Melody, answer: Answer) {
  Diagnosis { columns, mistakes } = diagnose(melody, answer)
  expect every i in 1..mistakes.size { mistakes[i - 1].end <= mistakes[i].start }
  for at, column in columns {
    if column.mark is :right | :carried { continue }
    expect mistakes.count(mistake => mistake.start <= at < mistake.end) == 1
  }
}

fn leap_count(notes: [Note], leap: Int) -> Int {
  List.filled_by(notes.size - 1, i => notes[i + 1] - notes[i]).count(other => other == leap)
}

test "no leap is heard right more often than she wrote it, wherever a note is added" (
  melody: Melody,
  added: Note,
) {
  for at in 0..=melody.size {
    answer = melody[..at] + [added] + melody[at..]
    rights = diagnose(melody, without_blanks(answer))
      .hearings()
      .filter(leap => leap.written == leap.played)
    for leap in rights {
      expect rights.count(other => other == leap) <= leap_count(answer, leap.written)
    }
  }
}

test "a blank keeps the blame on the leap that she shrank" {
  expect found("8343", "845?") == "shrunk 1..2, dropped_note 3..4"
  expect found("8343", "84??") == "shrunk 1..2, lost_ending 2..4"
  expect found("15432", "14?21") == "shrunk 1..2, dropped_note 2..3"

  // With no blank, it's the 2nd down that's blamed.
  expect found("8343", "845") == "dropped_note 1..2, wrong_direction 3..4"
}

test "a stretch with a blank in it is one slip, and is named by where it was in the tune" {
  expect found("1356421", each("13???21", "13??21", "13?21")) == "lost_middle 2..5"
  expect found("1543", "??43") == "lost_opening 0..2"
  expect found("1543", each("????", "?")) == "lost_tune 0..4"
  expect found("1543", "?????") == "lost_tune 0..4, extra_note 4..5"
  expect found("1543", "15???") == "lost_ending 2..4, extra_note 4..5"
}

test "a spare blank is an extra note" {
  expect found("56723", "5623?") == "dropped_note 2..3, extra_note 5..6"
  expect found("1543", "1?543") == "extra_note 1..2"
}

test "a misplaced blank can read as one hearing mistake" {
  expect found("15432", "1432?") == "shrunk 1..2, dropped_note 4..5"
}

test "blanks don't help to make the notes near them count as forgotten" {
  expect found("13564", "1?5?4") == "dropped_note 1..2, dropped_note 3..4"
  expect found("1356421", "1328?21") == "wrong_direction 2..3, stretched 3..4, dropped_note 4..5"
  expect found("1356421", "17?8???")
    == "stretched 1..2, dropped_note 2..3, wrong_entry 3..4, lost_ending 4..7"
  expect found("13564275", "18?75") == "stretched 1..2, lost_middle 2..6"
}

test "guesses beside a blank are forgotten if they would be by themselves, and apart from it" {
  expect found("1356421", "13287?1") == "lost_middle 2..5, dropped_note 5..6"
  expect found("1356421", "1?81721") == "dropped_note 1..2, lost_middle 2..5"
}

test "a wrong note that's carried on from after a blank is no part of a forgotten stretch" {
  expect found("15431231", "1?87") == "dropped_note 1..2, wrong_entry 2..3, lost_ending 4..8"
}

test "no leap into, out of or across a blank is heard, rightly or wrongly" {
  expect heard("13564", "1?5?4") == []
  expect heard("15432", "14?21") == [(4, 3), (-1, -1)]
  expect heard("1543", "1?543") == [(-1, -1), (-1, -1)]
  expect found("1543", "1?32") == "dropped_note 1..2, wrong_entry 2..3"
  expect found("26353", "2?5242") == "extra_note 1..2, wrong_entry 2..3"
}

test "a blank is only ever in a slip with the whole of its stretch, and with no written note" (
  melody: Melody,
  answer: Answer,
) {
  Diagnosis { columns, mistakes } = diagnose(melody, answer)
  for Mistake { kind, start, end } in mistakes {
    marks = columns[start..end].map(column => column.mark)
    if marks.has(:spare) { expect kind == :extra_note and marks.size == 1 }
    if not marks.has(:blank) { continue }
    expect marks.all(mark => mark is :blank | :dropped)
    expect kind.cause == :memory and (kind == :dropped_note) == (marks.size == 1)

    // Not even a spare blank cuts a stretch in two.
    before = columns[..start].last_where(column => column.mark != :spare)
    after = columns[end..].first_where(column => column.mark != :spare)
    expect [before, after].all(column => column?.mark is not some(:blank | :dropped))
  }
}
