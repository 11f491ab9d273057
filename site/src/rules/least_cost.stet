// Defines the cost of the best alignment by trying every one, and proves some facts about it. None
// of this is built into the page. alignment/search.stet proves that it finds one of this cost.
import ./column { slip_cost }
import ./scale { Note }

// `shift` is how far above the melody the answer was just before this point.
pub spec fn least_cost(melody: [Note], answer: [Note?], shift: Int, follows_gap: Bool) -> Int {
  claim 0 <= result <= slip_cost * melody.size + 2 * slip_cost * answer.size
  decreases melody.size + answer.size

  if melody.is_empty() and answer.is_empty() { return 0 }
  if melody.is_empty() {
    return extra_cost(answer[0]) + least_cost(melody, answer[1..], shift, follows_gap)
  }

  dropping =
    (if follows_gap { 0 } else { slip_cost }) + least_cost(melody[1..], answer, shift, true)
  if answer.is_empty() { return dropping }

  offset = shift_after(melody[0], answer[0], shift)
  pairing = (if answer[0] is none { 0 } else { pair_cost(shift, offset) })
    + least_cost(melody[1..], answer[1..], offset, false)
  adding = extra_cost(answer[0]) + least_cost(melody, answer[1..], shift, follows_gap)
  min(pairing, min(dropping, adding))
}

// A blank leaves the shift as it was.
spec fn shift_after(played: Note, written: Note?, shift: Int) -> Int {
  if written is some(note) { note - played } else { shift }
}

spec fn extra_cost(written: Note?) -> Int {
  if written is none { slip_cost } else { 2 * slip_cost }
}

spec fn pair_cost(shift: Int, offset: Int) -> Int {
  if offset == 0 { 0 } else if offset == shift { 1 } else { slip_cost + 1 }
}

// An answer that keeps a steady distance from the melody needs no slips.
pub proof fn cost_in_parallel(melody: [Note], answer: [Note?], shift: Int, follows_gap: Bool) {
  require answer.size == melody.size
  require every i in 0..melody.size {
    if answer[i] is some(note) { note - melody[i] == shift }
  }

  claim least_cost(melody, answer, shift, follows_gap) <= (if shift == 0 { 0 } else { melody.size })

  if melody.size > 0 { cost_in_parallel(melody[1..], answer[1..], shift, false) }
}

// An answer that's right until `at`, and keeps a steady distance from there on, needs one slip.
pub proof fn cost_of_one_shift(melody: [Note], answer: [Note?], at: Int, shift: Int) {
  require answer.size == melody.size and 0 <= at < melody.size and answer[at] is not none
  require every i in 0..melody.size {
    if answer[i] is some(note) {
      note - melody[i] == (if i < at { 0 } else { shift })
    }
  }

  claim least_cost(melody, answer, 0, false) <= slip_cost + melody.size

  if at > 0 {
    cost_of_one_shift(melody[1..], answer[1..], at - 1, shift)
  } else {
    cost_in_parallel(melody[1..], answer[1..], shift, false)
  }
}

// The answer only lacks the notes from `from` up to `to`.
pub spec fn is_with_gap(melody: [Note], answer: [Note?], from: Int, to: Int) -> Bool {
  0 <= from < to <= melody.size
    and answer.size == melody.size - (to - from)
    and every i in 0..answer.size {
      answer[i] == melody[if i < from { i } else { i + to - from }]
    }
}

// Such an answer needs one slip, or none if that gap has already begun.
pub proof fn cost_of_one_gap(melody: [Note], answer: [Note?], from: Int, to: Int, gap: Bool) {
  require is_with_gap(melody, answer, from, to)
  claim least_cost(melody, answer, 0, gap) <= (if gap and from == 0 { 0 } else { slip_cost })

  if from > 0 {
    cost_of_one_gap(melody[1..], answer[1..], from - 1, to - 1, false)
  } else if to > 1 {
    cost_of_one_gap(melody[1..], answer, 0, to - 1, true)
  } else {
    cost_in_parallel(melody[1..], answer, 0, true)
  }
}

// Adding a note to the end of any answer costs at most two slips more.
pub proof fn cost_of_padding(melody: [Note], answer: [Note?], shift: Int, gap: Bool) {
  require answer.size > 0
  claim least_cost(melody, answer, shift, gap)
    <= least_cost(melody, answer[..answer.size - 1], shift, gap) + 2 * slip_cost
  decreases melody.size + answer.size

  if melody.size > 0 { cost_of_padding(melody[1..], answer, shift, true) }
  if answer.size > 1 {
    cost_of_padding(melody, answer[1..], shift, gap)
    if melody.size > 0 {
      cost_of_padding(melody[1..], answer[1..], shift_after(melody[0], answer[0], shift), false)
    }
  }
}

// Starting from another shift costs at most one slip more, and starting in a gap never costs more.
proof fn cost_from_elsewhere(melody: [Note], answer: [Note?], shift: Int, other: Int, gap: Bool) {
  spec bound = (if other == shift { 0 } else { pair_cost(shift, other) })
    + least_cost(melody, answer, other, gap)
  claim least_cost(melody, answer, shift, true) <= bound
  claim least_cost(melody, answer, shift, gap) <= bound

  decreases melody.size + answer.size

  if melody.size > 0 { cost_from_elsewhere(melody[1..], answer, shift, other, true) }
  if answer.size > 0 { cost_from_elsewhere(melody, answer[1..], shift, other, gap) }
  if melody.size > 0 and answer.size > 0 {
    cost_from_elsewhere(melody[1..], answer[1..], shift, other, false)
  }
}

// Leaving a note or a blank out of any answer costs at most one slip more.
pub proof fn cost_of_one_drop(melody: [Note], answer: [Note?], at: Int, shift: Int, gap: Bool) {
  require 0 <= at < answer.size
  claim least_cost(melody, answer.without(at), shift, gap)
    <= least_cost(melody, answer, shift, gap) + slip_cost
  decreases melody.size + answer.size

  if at > 0 { cost_of_one_drop(melody, answer[1..], at - 1, shift, gap) }
  if melody.size > 0 {
    offset = shift_after(melody[0], answer[0], shift)
    cost_of_one_drop(melody[1..], answer, at, shift, true)
    if at == 0 {
      cost_from_elsewhere(melody[1..], answer[1..], shift, offset, false)
    } else {
      cost_of_one_drop(melody[1..], answer[1..], at - 1, offset, false)
    }
  }
}
