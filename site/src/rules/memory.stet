// How long the next tune should be. It goes up after two tunes that were held in mind, and down
// after one that wasn't, which settles where about seven tunes in ten are held.
import ./scale { Length, longest_melody, shortest_melody }

// A tune that took more listens than this says little about how much she can hold.
pub const fair_listens = 2

pub type Recall = held | held_with_help | slipped

pub data Memory { length: Length = 4, has_held_one: Bool = false }

pub fn recall_of(memory_mistakes: Int, listens: Int) -> Recall {
  if memory_mistakes > 0 {
    :slipped
  } else if listens > fair_listens {
    :held_with_help
  } else {
    :held
  }
}

pub fn Memory.after(self, recall: Recall) -> Memory {
  match recall {
    :slipped => Memory { length: max(@length - 1, shortest_melody) }
    :held_with_help => self
    :held if @has_held_one => Memory { length: min(@length + 1, longest_melody) }
    :held => Memory { length: @length, has_held_one: true }
  }
}
