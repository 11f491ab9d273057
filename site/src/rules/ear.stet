// What's known about how the listener hears each leap, and which one she should practice next.
import random
import ./column { Hearing }
import ./diagnosis { Kind, is_miss_of }
import ./scale { Distance, Leap }

pub const most_trouble = 9
pub const hearings_kept = 12

// This is how many right hearings it will take to clear a leap.
pub type Trouble = Int where 0 <= it <= most_trouble

pub data Record { trouble: Trouble = 0, recent: List<Distance> = [] }

pub data Ear { records: Map<Leap, Record> = Map() }

pub fn Ear.trouble(self, leap: Leap) -> Trouble { @records.get(leap)?.trouble else 0 }

// How the leap was written the last few times, oldest first.
pub fn Ear.recent(self, leap: Leap) -> List<Distance> { @records.get(leap)?.recent else [] }

// What the leap has most often been mistaken for. A tie goes to the latest.
pub fn Ear.usual_miss(self, leap: Leap) -> Distance? {
  misses = @recent(leap).filter(written => written != leap).reversed()
  misses.min_by(written => -misses.count(other => other == written))
}

// The troublesome leaps, worst first.
pub fn Ear.troubles(self) -> List<Leap> {
  scale.leaps.filter(leap => @trouble(leap) > 0).sorted_by(leap => -@trouble(leap))
}

// Shrinking is the habit that the page is most out to cure.
table trouble_from(miss: Kind?) -> Int {
  none          => -1
  some(:shrunk) => 3
  else          => 2
}

// Learns from all the leaps of one answer. The misses go last, so that the right hearings of the
// same leap in that answer can't take their points off again.
pub fn Ear.learn_from(edit self, hearings: [Hearing]) {
  // All that's known of a leap that wasn't heard stays as it was.
  claim every leap: Leap {
    if not hearings.any(hearing => hearing.played == leap) {
      @records.get(leap) == (old @records).get(leap)
    }
  }

  // Each right hearing takes a point off, and then each miss adds its points.
  claim every leap: Leap {
    cleared = max((old @trouble(leap)) - right_count(hearings, leap), 0)
    @trouble(leap) == min(cleared + miss_points(hearings, leap), most_trouble)
  }

  for at, hearing in hearings {
    invariant every leap: Leap {
      @trouble(leap) == max((old @trouble(leap)) - right_count(hearings[..at], leap), 0)
    }

    if hearing.written == hearing.played { @learn(hearing) }
  }

  spec cleared_ear = self
  for at, hearing in hearings {
    invariant every leap: Leap {
      @trouble(leap)
        == min(cleared_ear.trouble(leap) + miss_points(hearings[..at], leap), most_trouble)
    }

    if hearing.written != hearing.played { @learn(hearing) }
  }
}

spec fn right_count(hearings: [Hearing], leap: Leap) -> Int {
  hearings.count(hearing => hearing.played == leap and hearing.written == leap)
}

// A leap that's shrunk, even to a repeated note, is worth 3 points, and any other miss 2.
spec fn miss_points(hearings: [Hearing], leap: Leap) -> Int {
  // This is a step for the prover, which is slow to see from the points alone that a missed leap
  // is left tricky, and that no other gets any trickier.
  claim result >= 0 and (result > 0) == hearings.any(hearing => is_miss_of(hearing, leap))

  hearings.sum(hearing => match hearing.written {
    _ if not is_miss_of(hearing, leap) => 0
    written if 0 <= written < leap or leap < written <= 0 => 3
    else => 2
  })
}

fn Ear.learn(edit self, hearing: Hearing) {
  claim every leap: Leap {
    if leap != hearing.played { @records.get(leap) == (old @records).get(leap) }
  }

  // A repeated note in the melody isn't a leap.
  leap = Leap.of(hearing.played) else return
  edit record = @records.get_or_insert(leap, Record {})
  record.trouble =
    (record.trouble + trouble_from(diagnosis.kind_of(hearing))).clamp(0, most_trouble)
  record.recent.push(hearing.written)
  if record.recent.size > hearings_kept { _ = record.recent.remove(0) }
}

// Every fourth tune looks for new trouble, so that one bad leap can't crowd out the rest.
pub fn is_scouting(tunes_done: Int) -> Bool { tunes_done % 4 == 3 }

// Draws a leap from a hat, in which a troublesome leap has a ticket for each point of trouble.
pub fn Ear.choose_leap(self, tunes_done: Int, edit rng: random.Rng) -> Leap {
  claim every leap: Leap {
    if @trouble(leap) > 0 and not is_scouting(tunes_done) { @trouble(result) > 0 }
  }

  var hat = List<Leap>()
  if not is_scouting(tunes_done) {
    hat = scale.leaps.flat_map(leap => List.filled(@trouble(leap), leap))
  }

  if hat.is_empty() {
    hat = scale.leaps.flat_map(leap => List.filled(@curiosity(leap), leap))
  }

  hat[rng.below(hat.size)]
}

// Favors the leaps that have been tried least. Steps turn up in every tune anyway, and the widest
// leaps are rare in music.
fn Ear.curiosity(self, leap: Leap) -> Size {
  interest = match leap.abs() {
    1 => 1
    2..=5 => 4
    else => 2
  }

  Size(interest * max(1, 7 - 2 * @recent(leap).size))
}
