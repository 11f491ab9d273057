// The page's sound. It's behind a port, so that a test can listen in.
import browser
import ./rules/score { Beat, Pitch }

pub port Speaker {
  // Starts the beats, one after another, and returns false if this browser can't make sound.
  play(beats: List<Beat>) -> Bool

  // Fades out whatever is sounding or still to come.
  hush()
}

// The strength of each harmonic. A strong fundamental keeps the pitch plain, and the rest let a
// small speaker carry the low notes.
const harmonics = [1.0, 0.42, 0.18, 0.09, 0.03]

// Sounds are scheduled this many seconds ahead, so that none begins in the past.
const lead_time = 0.03

// A browser allows sound only after a click or a key press, so this is made for the first note.
var audio: AudioContext? = none

// All that's been started since the last hush goes through this.
var channel: GainNode? = none

pub data WebAudio {}

pub WebAudio is Speaker {
  fn play(self, beats: List<Beat>) -> Bool { schedule(beats) }
  fn hush(self) { fade_out() }
}

fn schedule(beats: [Beat]) -> Bool {
  if @audio is none and window.supports("AudioContext") { @audio = AudioContext() }
  context = @audio else return false
  if context.state != :running { wake(context) }

  output = @channel else GainNode(context)
  output.connect(context.destination)
  @channel = output

  var start = context.current_time + lead_time
  for beat in beats {
    seconds = F64(beat.length.ms()) / 1000.0

    // A chord's notes share the loudness, so that together they don't distort.
    loudness = if beat.pitches.size > 1 { 0.11 } else { 0.24 }
    for pitch in beat.pitches { strike(context, output, pitch, start, seconds, loudness) }
    start += seconds
  }

  true
}

// A phone suspends sound when the page is put away. If it won't resume now, the next note asks
// again.
action wake(context: AudioContext) {
  overlap if running

  await context.resume() catch _ { return }
}

// Sounds one note like a soft electric piano, whose higher harmonics die away first.
fn strike(
  context: AudioContext,
  output: GainNode,
  pitch: Pitch,
  start: F64,
  seconds: F64,
  loudness: F64,
) {
  for index, strength in harmonics {
    multiple = F64(index + 1)
    envelope = GainNode(context, gain: 0.0)
    envelope.gain.set_value_at_time(0.0, start)
    envelope.gain.linear_ramp_to_value_at_time(loudness * strength, start + 0.008)
    envelope.gain.set_target_at_time(0.0, start + 0.008, 0.9 / multiple)
    envelope.gain.set_target_at_time(0.0, start + seconds - 0.03, 0.05)
    envelope.connect(output)

    tone = OscillatorNode(context, frequency: score.frequency(pitch) * multiple)
    tone.connect(envelope)
    tone.start(start)
    tone.stop(start + seconds + 0.4)
  }
}

fn fade_out() {
  (some(context), some(output)) = (@audio, @channel.take()) else return
  output.gain.set_target_at_time(0.0, context.current_time, 0.02)
}
