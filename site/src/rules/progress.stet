// All that's known about the listener, and how an answer changes it. Her ear chooses the next
// tune's leap, and her memory its length.
import random
import ./composer { Tune }
import ./diagnosis { Cause, Diagnosis, Kind }
import ./ear { Ear }
import ./memory { Memory }
import ./scale { Key, Leap, Note, longest_melody, shortest_melody }

pub const attempts_kept = 2000

// An answer may run a little longer than its tune.
pub const spare_notes = 2

pub type Melody = List<Note> where shortest_melody <= it.size <= longest_melody

// None is a blank, which stands for a note that she'd lost.
pub type Answer = List<Note?> where it.size <= longest_melody + spare_notes

pub data Attempt { melody: Melody, leap: Leap, answer: Answer, listens: Int, key: Key = :c }

pub fn Attempt.diagnose(self) -> Diagnosis { diagnosis.diagnose(@melody, @answer) }

// An attempt in the history. Its mistakes are kept so that a list needn't align every row again.
pub data Entry { number: Int, attempt: Attempt, mistakes: List<Kind> }

pub fn Entry.count(self, cause: Cause) -> Int { cause.count_in(@mistakes) }

pub data Progress { ear: Ear = Ear {}, memory: Memory = Memory {}, history: List<Entry> = [] }

pub fn Progress.tunes_done(self) -> Int { @history.last()?.number else 0 }

pub fn Progress.record(edit self, attempt: Attempt) {
  spec has_slipped = attempt.diagnose().mistakes.any(mistake => mistake.kind.cause == :memory)
  spec length = old @memory.length

  // However many leaps she mishears, only her memory can shorten the tunes, or stop them growing.
  claim if has_slipped { @memory.length == max(length - 1, shortest_melody) }
  claim if not has_slipped {
    is_earned = old @memory.has_held_one and attempt.listens <= memory.fair_listens
    @memory.length == (if is_earned { min(length + 1, longest_melody) } else { length })
  }

  // Nor does her ear have any part in which tunes count toward the next growth.
  claim @memory.has_held_one
    == (not has_slipped and (old @memory.has_held_one) != (attempt.listens <= memory.fair_listens))

  // The tune is counted once, and is the newest in the history.
  claim @tunes_done() == (old @tunes_done()) + 1 and @history.last()?.attempt == attempt

  // Every earlier tune is kept as it was, but for the oldest once there are 2,000.
  claim @history[..@history.size - 1] == (old @history)[Int(old @history.size >= 2000)..]

  // A leap that the marking names as misheard is left tricky, and no other gets any trickier.
  claim every leap: Leap {
    if attempt.diagnose().names_as_misheard(leap) {
      @ear.trouble(leap) > 0
    } else {
      @ear.trouble(leap) <= old @ear.trouble(leap)
    }
  }

  // Only a right hearing of a leap makes it any less tricky.
  claim every leap: Leap {
    if @ear.trouble(leap) < old @ear.trouble(leap) {
      attempt.diagnose()
        .hearings()
        .any(hearing => hearing.played == leap and hearing.written == leap)
    }
  }

  // A leap's trouble, and its dots on the chart, only change if the answer has a hearing of it.
  claim every leap: Leap {
    if @ear.records.get(leap) != (old @ear.records).get(leap) {
      attempt.diagnose().hearings().any(hearing => hearing.played == leap)
    }
  }

  found = attempt.diagnose()
  @ear.learn_from(found.hearings())
  @memory = @memory.after(memory.recall_of(found.count(:memory), attempt.listens))

  number = @tunes_done().checked_add(1) else panic("nobody writes that many tunes")
  @history.push(Entry { number, attempt, mistakes: found.kinds() })
  if @history.size > attempts_kept { _ = @history.remove(0) }
}

// `chosen` is a leap that the listener has asked to practice.
pub fn Progress.next_tune(self, chosen: Leap?, is_on_do: Bool, edit rng: random.Rng) -> Tune {
  claim result.notes.size == @memory.length
  claim if is_on_do {
    result.notes[0] == 0 and result.notes[result.notes.size - 1] is 0 | 7
  }

  claim if chosen is some(leap) { result.leap == leap }
  claim every leap: Leap {
    is_due = chosen is none and @ear.trouble(leap) > 0 and @tunes_done() % 4 != 3
    if is_due { @ear.trouble(result.leap) > 0 }
  }

  leap = chosen else @ear.choose_leap(@tunes_done(), edit rng)
  if is_on_do {
    return composer.compose_on_do(leap, @memory.length, edit rng)
  }

  composer.compose(leap, @memory.length, edit rng)
}

// Given the same luck, a tune on do has the leap and the length that any other would have had.
pub proof fn being_on_do_changes_no_choice(progress: Progress, chosen: Leap?, rng: random.Rng) {
  spec on = tune_from(progress, chosen, true, rng)
  spec off = tune_from(progress, chosen, false, rng)
  claim on.leap == off.leap and on.notes.size == off.notes.size
}

fn tune_from(progress: Progress, chosen: Leap?, is_on_do: Bool, rng: random.Rng) -> Tune {
  var luck = copy rng
  progress.next_tune(chosen, is_on_do, edit luck)
}
