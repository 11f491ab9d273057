// Lets a test write a melody as the digits that a listener would type, from 1 to 8.
import ./progress { Answer, Attempt, Melody }
import ./scale { Leap, Note }

pub fn notes(digits: Str) -> List<Note> { digits.bytes.map(digit => Note(Int(digit) - Int('1'))) }

// An answer may also have a ? for a blank.
pub fn answer_of(digits: Str) -> List<Note?> {
  digits.bytes.map(digit => if digit == '?' { none } else { some(Note(Int(digit) - Int('1'))) })
}

// An attempt in C, at a tune that was composed around its first leap.
pub fn attempt(melody: Str, answer: Str, listens: Int = 1) -> Attempt {
  tune = notes(melody)
  leap = Leap(tune[1] - tune[0])
  Attempt { melody: Melody(tune), leap, answer: Answer(answer_of(answer)), listens }
}
