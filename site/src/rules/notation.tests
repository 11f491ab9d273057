// Lets a test write a melody as the digits that a listener would type, from 1 to 8.
import ./scale { Note }

pub fn notes(digits: Str) -> List<Note> { digits.bytes.map(digit => Note(Int(digit) - Int('1'))) }

// An answer may also have a ? for a blank.
pub fn answer_of(digits: Str) -> List<Note?> {
  digits.bytes.map(digit => if digit == '?' { none } else { some(Note(Int(digit) - Int('1'))) })
}
