// What this browser keeps between visits.
import json { Json }
import storage
import ./rules/progress { Attempt, Progress }

data Saved { progress: Progress = Progress {} }
Saved is Json

live progress_slot = storage.slot("play-back-the-tune.progress", Saved {})

pub live progress = @progress_slot.value.progress

// This changes the newest saved value, so that two tabs can't overwrite each other's tunes.
pub fn record(attempt: Attempt) {
  @progress_slot.change(saved => saved.progress.record(attempt))
}
