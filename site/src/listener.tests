// Lets a page test hear what the page plays.
import ./rules/score { Beat }
import ./speaker { Speaker }

pub data FakeSpeaker { can_play: Bool = true }

pub FakeSpeaker is Speaker {
  fn play(self, _beats: List<Beat>) -> Bool { @can_play }
  fn hush(self) {}
}

// The pitches of each beat of the last thing that was played, without its rests.
pub fn last_sound() -> List<List<Int>> {
  call = Speaker.play.calls.last() else return []
  call.args.beats.map(beat => beat.pitches).filter(pitches => not pitches.is_empty())
}
