// What this browser keeps between visits.
import json { Json }
import storage
import ./rules/progress { Attempt, Progress }
import ./rules/scale { Naming }
import ./rules/score { Tempo }

pub data Saved { progress: Progress = Progress {} }
pub Saved is Json

pub data Settings {
  naming: Naming = :syllables,
  tempo: Tempo = :steady,
  writes_silently: Bool = false,
  starts_and_ends_on_do: Bool = false,
}

Settings is Json

const progress_key = "play-back-the-tune.progress"

live settings_slot = storage.slot("play-back-the-tune.settings", Settings {})
live progress_slot = storage.slot(progress_key, Saved {})

pub live settings = @settings_slot.value
pub live progress = @progress_slot.value.progress

// This lasts until the next tune is recorded, which replaces what couldn't be read.
pub live is_progress_unreadable = @progress_slot.is_unreadable

pub fn choose(settings: Settings) { @settings_slot.set(settings) }

// This changes the newest saved value, so that two tabs can't overwrite each other's tunes.
pub fn record(attempt: Attempt) {
  @progress_slot.change(saved => saved.progress.record(attempt))
}

pub fn erase_progress() {
  @progress_slot.set(Saved {})

  // When a slot saves over text that it couldn't read in full, it keeps a copy under a longer key.
  for key in Storage.keys(:local) {
    if key.starts_with("{progress_key}.") { _ = Storage.set(:local, key, none) }
  }
}
