// What this browser keeps between visits.
import json { Json }
import storage
import ./rules/progress { Attempt, Progress }
import ./rules/scale { Naming }
import ./rules/score { Tempo }

pub data Saved { progress: Progress = Progress {} }
pub Saved is Json

pub data Settings {
  naming: Naming = :syllables,
  tempo: Tempo = :steady,
  writes_silently: Bool = false,
}

Settings is Json

live settings_slot = storage.slot("play-back-the-tune.settings", Settings {})
live progress_slot = storage.slot("play-back-the-tune.progress", Saved {})

pub live settings = @settings_slot.value
pub live progress = @progress_slot.value.progress

pub fn choose(settings: Settings) { @settings_slot.set(settings) }

// This changes the newest saved value, so that two tabs can't overwrite each other's tunes.
pub fn record(attempt: Attempt) {
  @progress_slot.change(saved => saved.progress.record(attempt))
}

pub fn erase_progress() { @progress_slot.set(Saved {}) }
