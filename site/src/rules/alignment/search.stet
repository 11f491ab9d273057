// Finds the cheapest reading, which has the fewest slips and then the fewest notes off pitch.
//
// A blank shows where she meant her notes to go, so if an answer has one, a tie goes to the places
// that she chose.
import ../column { Column, most_notes }
import ../least_cost { least_cost }
import ../scale { Note }
import ./specs { is_reading }
import ./walk { Cursor, Walk, add, can_come_next, drop, pair }

must not panic

pub fn read_cheapest(melody: [Note], answer: [Note?]) -> List<Column> {
  proved require melody.size <= most_notes and answer.size <= most_notes
  claim terminates
  claim is_reading(melody, answer, result)

  // No other reading costs less.
  claim result.sum(column => column.cost()) == least_cost(melody, answer, 0, false)

  var search = Search { melody, answer }, walk = Walk(melody, answer)
  while not walk.cursor.is_at_end(melody, answer) {
    invariant search.melody == melody and search.answer == answer
    invariant walk.melody == melody and walk.answer == answer
    invariant walk.columns.sum(column => column.cost()) + cost_from(melody, answer, walk.cursor)
      == least_cost(melody, answer, 0, false)
    decreases walk.cursor.room_left()

    (column, _) = search.best_column(walk.cursor)
    walk.step(column)
  }

  walk.finish()
}

// What it takes to finish from some cursor. `kept` counts the notes and blanks that stay in the
// places that she chose, and is always 0 for an answer with no blank.
data Price { cost: Int = 0, kept: Int = 0 }

// Remembers the price of finishing from each cursor, so that none is worked out twice.
type Search { melody: [Note], answer: [Note?], known: Map<Cursor, Price> = Map() }
  where melody.size <= most_notes and answer.size <= most_notes
  claim every cursor, price in @known { is_price_from(@melody, @answer, cursor, price) }

// Returns the best column to put next, and the price of finishing that way. The functions that
// recurse do as little as they can, so as to fit on the stack.
fn Search.best_column(edit self, cursor: Cursor) -> Choice {
  proved require cursor.is_within(@melody, @answer) and not cursor.is_at_end(@melody, @answer)
  claim @melody == old @melody and @answer == old @answer
  claim can_come_next(@melody, @answer, cursor, result.0)
  claim is_price_from(@melody, @answer, cursor, result.1)
  claim result.1.cost == result.0.cost() + cost_from(@melody, @answer, cursor.after(result.0))
  decreases 3 * cursor.room_left() + 1

  if cursor.played == @melody.size { return @priced(cursor, add(@answer, cursor)) }
  dropping = @priced(cursor, drop(@melody, cursor))
  if cursor.written == @answer.size { return dropping }

  pairing = @priced(cursor, pair(@melody, @answer, cursor))
  adding = @priced(cursor, add(@answer, cursor))
  best_of(pairing, dropping, adding, @answer.get(cursor.written + 1) is some(none))
}

// A column, and the price of finishing if it comes next.
type Choice = (Column, Price)

// A tie goes to a pair, and then to a dropped note. Just before a blank, though, an extra note goes
// first, or it would come between the blank and its gap.
fn best_of(pairing: Choice, dropping: Choice, adding: Choice, is_before_blank: Bool) -> Choice {
  if is_before_blank { return cheaper(cheaper(pairing, adding), dropping) }
  cheaper(cheaper(pairing, dropping), adding)
}

fn cheaper(first: Choice, second: Choice) -> Choice {
  (held, rival) = (first.1, second.1)
  is_better = rival.cost < held.cost or (rival.cost == held.cost and rival.kept > held.kept)
  if is_better { second } else { first }
}

fn Search.priced(edit self, cursor: Cursor, column: Column) -> Choice {
  proved require cursor.is_within(@melody, @answer)
    and can_come_next(@melody, @answer, cursor, column)
  claim @melody == old @melody and @answer == old @answer
  claim result.0 == column
    and result.1.cost == column.cost() + cost_from(@melody, @answer, cursor.after(column))
    and result.1.kept <= cursor.room_left()
  decreases 3 * cursor.room_left()

  rest = @price_to_finish(cursor.after(column))
  kept = Int(is_kept(@answer, cursor, column))
  (column, Price { cost: column.cost() + rest.cost, kept: kept + rest.kept })
}

fn is_kept(answer: [Note?], cursor: Cursor, column: Column) -> Bool {
  cursor.played == cursor.written
    and column.mark is not :dropped | :extra | :spare
    and answer.has(none)
}

fn Search.price_to_finish(edit self, cursor: Cursor) -> Price {
  proved require cursor.is_within(@melody, @answer)
  claim @melody == old @melody and @answer == old @answer
  claim is_price_from(@melody, @answer, cursor, result)
  decreases 3 * cursor.room_left() + 2

  if cursor.is_at_end(@melody, @answer) { return Price {} }
  if @known.get(cursor) is some(price) { return price }

  (_, price) = @best_column(cursor)
  @known[cursor] = price
  price
}

spec fn cost_from(melody: [Note], answer: [Note?], cursor: Cursor) -> Int {
  require cursor.is_within(melody, answer)

  least_cost(melody[cursor.played..], answer[cursor.written..], cursor.shift, cursor.follows_gap)
}

spec fn is_price_from(melody: [Note], answer: [Note?], cursor: Cursor, price: Price) -> Bool {
  cursor.is_within(melody, answer)
    and price.cost == cost_from(melody, answer, cursor)
    and price.kept <= cursor.room_left()
}
