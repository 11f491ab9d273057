// Four answers to one tune, which show a newcomer how the page marks.
import ./diagnosis { Diagnosis }
import ./scale { Note }

pub const tune: List<Note> = [0, 5, 4, 2, 3, 1, 2]

pub table Example | label: Str     | moral: Str {
  shrunk          | "Shrunk leap"  | "Six of these notes are off pitch, but it's only one mistake."
  reversed        | "Wrong way"    | "One leap went up when it should have gone down."
  dropped         | "Dropped note" | "One note is missing, and the ones after it still count."
  forgotten       | "Lost middle"  | "This is a lapse of memory, so it makes the next tune shorter."
}

pub fn Example.answer(self) -> List<Note?> {
  match self {
    :shrunk => [0, 4, 3, 1, 2, 0, 1]
    :reversed => [0, 5, 4, 6, 7, 5, 6]
    :dropped => [0, 5, 2, 3, 1, 2]
    :forgotten => [0, 5, 1, 2]
  }
}

pub fn Example.diagnose(self) -> Diagnosis { diagnosis.diagnose(tune, @answer()) }
