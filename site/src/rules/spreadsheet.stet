// Writes the history as CSV, with a row for each tune. Notes count from 1, as they do on the bars,
// and a blank is a question mark.
import csv
import ./progress { Attempt, Entry }
import ./scale { Note }
import ./wording

const header: List<Text> = [
  "tune", "key", "composed_around", "length", "listens", "played", "written", "hearing_mistakes",
  "memory_slips", "mistakes",
]

pub fn write(history: [Entry]) -> Text {
  var sheet = csv.Writer.for_people(',')
  sheet.write_row(header)
  for entry in history { sheet.write_row(cells(entry)) }
  sheet.take_text()
}

fn cells(entry: Entry) -> List<Text> {
  Attempt { melody, leap, answer, listens, key } = entry.attempt
  [
    "{entry.number}",
    key.name,
    wording.leap_name(leap),
    "{melody.size}",
    "{listens}",
    melody.map(note => digit(note)).join(" "),
    answer.map(digit).join(" "),
    "{entry.count(:hearing)}",
    "{entry.count(:memory)}",
    entry.mistakes.map(kind => kind.name).join(" "),
  ]
}

fn digit(written: Note?) -> Text {
  if written is some(note) { "{note + 1}" } else { "?" }
}
