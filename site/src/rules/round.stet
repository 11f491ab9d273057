// One tune, from its first hearing until the answer is handed in.
import ./composer { Tune }
import ./progress { Answer, Attempt, Melody, spare_notes }
import ./scale { Key, Note }

pub type Round {
  pub readonly tune: Tune,
  pub readonly key: Key,
  pub readonly answer: List<Note?> = [],
  pub readonly listens: Int = 1,
  pub readonly is_handed_in: Bool = false,
}
  claim @answer.size <= @tune.notes.size + spare_notes

pub fn Round.new(take tune: Tune, key: Key) -> Round { Round { tune, key } }

pub fn Round.is_full(self) -> Bool { @answer.size == @tune.notes.size + spare_notes }

pub fn Round.write(edit self, note: Note) {
  spec has_room = not old @is_handed_in and old @answer.size < old @tune.notes.size + spare_notes
  claim self == Round { ..old self, answer: @answer }
  claim @answer == (if has_room { old @answer + [some(note)] } else { old @answer })

  if not @is_handed_in and not @is_full() { @answer.push(note) }
}

pub fn Round.erase_last(edit self) {
  if not @is_handed_in { _ = @answer.pop() }
}

pub fn Round.count_listen(edit self) {
  if not @is_handed_in { @listens += 1 }
}

// Gives the attempt only the first time, so that a tune can't be counted twice.
pub fn Round.hand_in(edit self) -> Attempt? {
  claim @is_handed_in and (result is none) == old @is_handed_in

  // What's marked is the tune that was played and the answer that was written.
  claim if result is some(attempt) {
    attempt.melody == old @tune.notes
      and attempt.answer == old @answer
      and attempt.listens == old @listens
  }

  if @is_handed_in { return none }
  @is_handed_in = true
  @attempt()
}

pub fn Round.attempt(self) -> Attempt {
  Attempt {
    melody: Melody(@tune.notes),
    leap: @tune.leap,
    answer: Answer(@answer),
    listens: @listens,
    key: @key,
  }
}
