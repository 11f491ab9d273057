import random
import ./diagnosis { diagnose }
import ./notation { answer_of, notes }
import ./progress { Answer, Melody }
import ./scale { Names }

const names = Names { naming: :syllables, key: :c }

fn explained(melody: Str, answer: Str) -> Text {
  found = diagnose(notes(melody), answer_of(answer))
  found.mistakes.map(mistake => explain(found, mistake, names)).join(" / ")
}

fn kinds(melody: Str, answer: Str) -> List<Kind> {
  diagnose(notes(melody), answer_of(answer)).mistakes.map(mistake => mistake.kind)
}

expect a_leap(4) == "a 5th up" and a_leap(-7) == "an octave down" and a_leap(-1) == "a 2nd down"
expect list_kinds([:shrunk, :dropped_note, :shrunk]) == "Leap too small ×2, Dropped note"

test "the verdict counts hearing and memory apart" {
  expect verdict(diagnose(notes("135"), answer_of("135"))) == "Every note right"
  expect verdict(diagnose(notes("1358"), answer_of("1234"))) == "3 hearing mistakes"
  expect verdict(diagnose(notes("1358"), answer_of("18"))) == "1 memory slip"
  both = diagnose(notes("2687535"), answer_of("257424"))
  expect verdict(both) == "1 hearing mistake and 1 memory slip"
  expect tally(both) == "1 of 7 notes on pitch, and 4 more with the right leap."
}

test "a hearing mistake says what was played, what was written and what it carried off" {
  expect explained("26543", "25432")
    == "The tune went a 5th up, from re to la. You wrote a 4th up. The next 3 notes are off pitch only because of that."
  expect explained("8531", "8561")
    == "The tune went a 3rd down, from sol to mi. You wrote a 2nd up."
  expect explained("345", "334")
    == "The tune went a 2nd up, from mi to fa. You wrote a repeated note. The next note is off pitch only because of that."
  expect explained("135", "235") == "Note 1 was do, and you wrote re."
}

test "the one tune that repeats a note is explained like any other" {
  expect explained("188", "187") == "The tune stayed on do′. You wrote a 2nd down."
  expect explained("188", "177")
    == "The tune went an octave up, from do to do′. You wrote a 7th up. The next note is off pitch only because of that."
}

test "a memory slip says which notes it was" {
  expect explained("135864", "15864")
    == "You left out note 2, mi. That doesn't count against the others."
  expect explained("135", "81345")
    == "You added do′ before the tune began. / You added fa after note 2."
  expect explained("1356421", "13421")
    == "Notes 3 and 4 were sol la. You left them out, so no leap is blamed."
  expect explained("1356421", "1328721")
    == "Notes 3 to 5 were sol la fa. What you wrote there looks like guessing, so no leap is blamed."
}

test "right notes in a forgotten stretch aren't called guessing, though wrong ones are" {
  expect kinds("358675", "356") == [:lost_ending]
  expect explained("358675", "356")
    == "Notes 3 to 6 were do′ la ti sol. You left out 3 of them, so no leap is blamed."
  expect kinds("1356421", "1381721") == [:lost_middle]
  expect explained("1356421", "1381721")
    == "Notes 3 to 5 were sol la fa. What you wrote there looks like guessing, so no leap is blamed."
}

test "a slip with a blank in it says that she left one" {
  expect explained("1543", "1?32")
    == "You left a blank for note 2, sol. That doesn't count against the others. / Note 3 was fa, and you wrote mi. The next note is off pitch only because of that."
  expect explained("1356421", "13???21")
    == "Notes 3 to 5 were sol la fa. You left a blank for each, so no leap is blamed."
  expect explained("1356421", "13?21")
    == "Notes 3 to 5 were sol la fa. You left a blank there, so no leap is blamed."
  expect explained("1543", "?1543?")
    == "You added a blank before the tune began. / You added a blank after note 4."
}

test "every mistake can be explained" (melody: Melody, answer: Answer) {
  found = diagnose(melody, answer)
  expect found.mistakes.all(mistake => explain(found, mistake, names).ends_with("."))
}

test "a stretch is called guessing if a note is wrong or extra, and otherwise its gaps are counted" (
  melody: Melody,
  seed: Int,
) {
  // She leaves out about half of the notes, and changes or adds a few.
  var rng = random.new(seed), answer = List<Note?>()
  for note in melody {
    if rng.chance(0.1) { answer.push(Note(rng.below(8))) }
    if rng.chance(0.5) { answer.push(note) }
  }

  found = diagnose(melody, answer)
  for mistake in found.mistakes.filter(mistake => mistake.kind.is_lost_stretch()) {
    marks = found.columns[mistake.start..mistake.end].map(column => column.mark)
    left_out = marks.count(mark => mark == :dropped)
    is_guessed = marks.has(:wrong) or marks.has(:extra)
    words = explain(found, mistake, names)
    expect words.contains("guessing") == is_guessed
    expect words.contains("left out {left_out} of them")
      == (not is_guessed and left_out < marks.size)
  }
}
