// One tune, from its first hearing until the answer is handed in.
import ./composer { Tune }
import ./progress { Answer, Attempt, Melody, spare_notes }
import ./scale { Key, Note }

// The answer as it was before a write, and the place that was written in.
data Step { answer: List<Note?>, place: Size }

pub type Round {
  pub readonly tune: Tune,
  pub readonly key: Key,
  pub readonly answer: List<Note?> = [],
  // The place that's written in next. After a write in the last that there's room for, it's past
  // the end.
  pub readonly selected: Size = 0,
  pub readonly listens: Int = 1,
  pub readonly is_handed_in: Bool = false,
  steps: List<Step> = [],
}
  claim can_be_draft(@tune, @answer, @selected)
  claim every step in @steps { can_be_draft(@tune, step.answer, step.place) }

spec fn can_be_draft(tune: Tune, answer: [Note?], selected: Size) -> Bool {
  answer.size <= tune.notes.size + spare_notes
    and (selected < tune.notes.size or selected <= answer.size)
}

pub fn Round.new(take tune: Tune, key: Key) -> Round { Round { tune, key } }

fn Round.room(self) -> Size { @tune.notes.size + spare_notes }

pub fn Round.is_full(self) -> Bool { @answer.size == @room() }

// How many places she can choose from.
pub fn Round.place_count(self) -> Size { min(max(@tune.notes.size, @answer.size + 1), @room()) }

pub fn Round.select(edit self, place: Int) {
  spec is_of_either = 0 <= place < max(old @tune.notes.size, old @answer.size)
  spec is_next = place == old @answer.size and place < old @tune.notes.size + spare_notes
  claim self == Round { ..old self, selected: @selected }
  claim @selected
    == (if (is_of_either or is_next) and not @is_handed_in { place } else { old @selected })

  if not @is_handed_in and 0 <= place < @place_count() { @selected = place }
}

// Writes a note, or a blank for none, in the selected place.
pub fn Round.write(edit self, written: Note?) {
  spec place = old @selected
  spec has_room = not old @is_handed_in and place < old @tune.notes.size + spare_notes
  claim self == Round { ..old self, answer: @answer, selected: @selected, steps: @steps }
  claim if not has_room { self == old self }
  claim if has_room { @steps == old @steps + [Step { answer: old @answer, place }] }

  // Nothing is inserted or shifted, and the empty places before it become blanks.
  claim if has_room {
    @selected == place + 1
      and @answer.size == max(old @answer.size, place + 1)
      and every at, now in @answer {
        now
          == (if at == place {
            written
          } else if at < old @answer.size {
            (old @answer)[at]
          } else {
            none
          })
      }
  }

  if @is_handed_in or @selected == @room() { return }
  @steps.push(Step { answer: @answer, place: @selected })
  if @selected >= @answer.size { @answer.grow_by(@selected + 1 - @answer.size, none) }
  @answer[@selected] = written
  @selected += 1
}

pub fn Round.undo(edit self) {
  // The last write that's left is taken back whole, and its place is selected again.
  claim if not old @is_handed_in and (old @steps).last() is some(last) {
    self == Round { ..old self, answer: last.answer, selected: last.place, steps: @steps }
      and @steps + [last] == old @steps
  } else {
    self == old self
  }

  if @is_handed_in { return }
  step = @steps.pop() else return
  (@answer, @selected) = (step.answer, step.place)
}

pub fn Round.count_listen(edit self) {
  claim self == Round { ..old self, listens: @listens }

  if not @is_handed_in { @listens += 1 }
}

// Gives the attempt only the first time, so that a tune can't be counted twice.
pub fn Round.hand_in(edit self) -> Attempt? {
  claim @is_handed_in and (result is none) == old @is_handed_in

  // What's marked is the tune that was played and the answer that was written.
  claim if result is some(attempt) {
    attempt.melody == old @tune.notes
      and attempt.answer == old @answer
      and attempt.listens == old @listens
  }

  if @is_handed_in { return none }
  @is_handed_in = true
  @attempt()
}

pub fn Round.attempt(self) -> Attempt {
  Attempt {
    melody: Melody(@tune.notes),
    leap: @tune.leap,
    answer: Answer(@answer),
    listens: @listens,
    key: @key,
  }
}
