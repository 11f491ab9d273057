import ./diagnosis { diagnose }
import ./notation { answer_of, notes }
import ./scale { Key, Names, Note }

expect frequency(69) == 440.0 and frequency(57) == 220.0
expect frequency(60).to_fixed(2) == "261.63"

test "the row is a major scale, and a phrase has a beat for each note" {
  beats = tune(:d, :slow, notes("12345678"))
  expect beats.flat_map(beat => beat.pitches) == [62, 64, 66, 67, 69, 71, 73, 74]
  expect beats.all(beat => beat.length == 900ms) and beats[2].cue == :played(2)
}

test "the cadence in C is C, F, G and C, and then middle C" {
  expect cadence(:c).map(beat => beat.pitches)
    == [[48, 60, 64, 67], [53, 60, 65, 69], [55, 59, 62, 67], [48, 60, 64, 67], [60]]
}

test "each key's letters name the pitches that it sounds" (key: Key, note: Note) {
  name = Names { naming: :letters, key }.of(note)
  natural = "C D EF G A B".bytes.find(name[0]) else panic("that isn't a letter")
  accidental = if name.contains("♯") { 1 } else if name.contains("♭") { -1 } else { 0 }
  expect natural + accidental == key.pitch(note) % 12
}

expect Key.e_flat.title() == "E♭ major"

fn contrasted(melody: Str, answer: Str) -> List<Beat> {
  found = diagnose(notes(melody), answer_of(answer))
  contrast(:c, :steady, found, found.mistakes[0])
}

test "a misheard leap is played as it was, and then as it was written" {
  beats = contrasted("12654", "12543")
  expect beats.map(beat => beat.pitches) == [[62], [69], [], [62], [67]]
  expect beats.map(beat => beat.cue) == [:played(1), :played(2), :rest, :written(1), :written(2)]
}

test "a gap is played with the notes on both sides of it" {
  beats = contrasted("1356421", "13421")
  expect beats.map(beat => beat.pitches) == [[64], [67], [69], [65], [], [64], [65]]
  expect beats.last()?.cue == :written(2)
  expect contrasted("135", "").map(beat => beat.pitches) == [[60], [64], [67], []]
}

test "a blank is a silent beat, which lights up in its turn" {
  beats = phrase(:c, :slow, :written, answer_of("1?43"))
  expect beats.map(beat => beat.pitches) == [[60], [], [65], [64]]
  expect beats[1] == Beat { pitches: [], length: 900ms, cue: :written(1) }
}

test "a mistake is compared with its blanks, and with those before it counted" {
  beats = contrasted("1356421", "13?21")
  expect beats.map(beat => beat.pitches) == [[64], [67], [69], [65], [62], [], [64], [], [62]]
  expect beats[6..].map(beat => beat.cue) == [:written(1), :written(2), :written(3)]
  expect contrasted("1543", "1?543").map(beat => beat.pitches) == [[60], [67], [], [60], [], [67]]

  found = diagnose(notes("15432"), answer_of("?5421"))
  expect contrast(:c, :steady, found, found.mistakes[1]).map(beat => beat.cue)
    == [:played(2), :played(3), :rest, :written(2), :written(3)]
}
