import random
import ./composer
import ./notation { answer_of }
import ./scale { Length, Note }

fn round_of(length: Length) -> Round {
  var rng = random.new(1)
  Round(composer.compose(1, length, edit rng), :c)
}

fn Round.write_all(edit self, digits: Str) {
  for written in answer_of(digits) { @write(written) }
}

// Places count from 1 here, as they do on the page.
fn Round.is_at(self, digits: Str, place: Int) -> Bool {
  @answer == answer_of(digits) and @selected + 1 == place
}

test "a write replaces what's in its place, and Undo brings that back" {
  var round = round_of(5)
  round.write_all("143")
  round.select(1)
  round.write_all("5")
  expect round.is_at("153", 3)
  round.undo()
  expect round.is_at("143", 2)
  round.write_all("5432")
  expect round.hand_in()?.answer == Answer(answer_of("15432"))
}

test "empty places before a write become blanks, and are undone with it" {
  var round = round_of(5)
  round.select(3)
  expect round.is_at("", 4)
  round.write_all("32")
  expect round.is_at("???32", 6)
  round.undo()
  expect round.is_at("???3", 5)
  for _ in 0..each(1, 2) { round.undo() }
  expect round.is_at("", 4)

  round.write_all("32")
  round.count_listen()
  round.select(0)
  round.write_all("154")
  expect round.is_at("15432", 4) and round.listens == 2
}

test "a full answer takes no more, but can be changed" {
  var round = round_of(4)
  round.write_all("15432?" + each("", "1", "?"))
  expect round.answer == answer_of("15432?")
  round.select(1)
  round.write_all("?")
  expect round.is_at("1?432?", 3)
  round.undo()
  round.undo()
  expect round.is_at("15432", 6)
}

test "only a place of the tune or the answer can be selected, or the next if there's room" {
  for (digits, count) in [("", 4), ("154", 4), ("1543", 5), ("1543?", 6), ("1543??", 6)] {
    var round = round_of(4)
    round.write_all(digits)
    round.select(count - 1)
    for outside in [-1, count] { round.select(outside) }
    expect round.is_at(digits, count) and round.place_count() == count
  }
}

type Place = Int where 0 <= it < 6
type Move = write(Note?) | select(Place) | undo

test "the answer is always what the writes that haven't been undone add up to" (moves: List<Move>) {
  var round = round_of(3), writes = List<(Int, Note?)>(), place = 0
  for move in moves {
    match move {
      :write(written) => {
        round.write(written)
        if place < 5 {
          writes.push((place, written))
          place += 1
        }
      }
      :select(chosen) => {
        round.select(chosen)
        if chosen < 3 or (chosen < 5 and writes.any(write => chosen <= write.0 + 1)) {
          place = chosen
        }
      }
      :undo => {
        round.undo()
        place = writes.pop()?.0 else place
      }
    }

    size = Size(writes.map(write => write.0 + 1).max() else 0)
    expect round.selected == place and round.answer.size == size
    for at, written in round.answer {
      expect written
        == (if writes.last_where(write => write.0 == at) is some(last) { last.1 } else { none })
    }
  }
}
