// The figures that the progress screen shows.
import ./diagnosis { Kind }
import ./ear { Ear }
import ./memory { fair_listens }
import ./progress { Entry }
import ./scale { Distance, Leap }

pub fn has_slipped(entry: Entry) -> Bool { entry.count(:memory) > 0 }

pub fn perfect_count(history: [Entry]) -> Int { history.count(entry => entry.mistakes.is_empty()) }

// The longest tune that was written without a slip of memory, and without too many listens.
pub fn longest_held(history: [Entry]) -> Int? {
  held = history.filter(entry => not has_slipped(entry) and entry.attempt.listens <= fair_listens)
  held.map(entry => Int(entry.attempt.melody.size)).max()
}

type Count = Size where it > 0
pub data KindCount { key kind: Kind, count: Count }

// The kinds of mistake that have been made, commonest first.
pub fn kind_counts(history: [Entry]) -> List<KindCount> {
  mistakes = history.flat_map(entry => entry.mistakes)
  counts = Kind.all.filter_map(kind => some(KindCount {
    kind,
    count: try Count.of(mistakes.count(other => other == kind)),
  }))

  counts.sorted_by(row => -row.count)
}

// How many times, lately, one leap was written as another or as itself.
pub data Confusion { played: Leap, written: Distance, count: Int }

pub fn confusions(ear: Ear) -> List<Confusion> {
  var found = List<Confusion>()
  for played in scale.leaps {
    recent = ear.recent(played)
    for written in Set.of(recent) {
      found.push(Confusion { played, written, count: recent.count(other => other == written) })
    }
  }

  found
}
