// Lets a test write a melody as the digits that a listener would type, from 1 to 8.
import ./scale { Note }

pub fn notes(digits: Str) -> List<Note> { digits.bytes.map(digit => Note(Int(digit) - Int('1'))) }
