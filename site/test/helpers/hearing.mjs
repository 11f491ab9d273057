// Finds the pitches in a recording. It shares nothing with the page, and knows only that A4 is 440 Hz.
const letters = ["C", "C#", "D", "Eb", "E", "F", "F#", "G", "Ab", "A", "Bb", "B"]

// Anything weaker than this, out of a full scale of 1, counts as silence.
const audible = 0.02

// This many seconds are enough to tell the lowest semitones apart.
export const glimpse = 0.2

const range = (from, to) => Array.from({ length: to - from + 1 }, (_, i) => from + i)
const hertz = pitch => 440 * 2 ** ((pitch - 69) / 12)

// A pitch is a MIDI number, so 60 is named "C4".
export const nameOf = pitch => letters[pitch % 12] + (Math.floor(pitch / 12) - 1)

// The amplitude of one frequency, in the glimpse that begins at `time`.
function strength({ rate, samples }, time, frequency) {
  const [first, count] = [Math.round(time * rate), Math.round(glimpse * rate)]
  let [real, imaginary] = [0, 0]
  for (let i = 0; i < count; i++) {
    const sample = samples[first + i] * Math.sin((Math.PI * i) / count) ** 2
    const angle = (2 * Math.PI * frequency * i) / rate
    real += sample * Math.cos(angle)
    imaginary += sample * Math.sin(angle)
  }

  return (4 * Math.hypot(real, imaginary)) / count
}

// The notes that are sounding, lowest first. An overtone is under half as strong as the loudest.
export function pitchesAt(recording, time) {
  const found = range(36, 96).map(pitch => [pitch, strength(recording, time, hertz(pitch))])
  const least = Math.max(audible, ...found.map(([, level]) => level / 2))
  return found.filter(([, level]) => level >= least).map(([pitch]) => pitch)
}

// How far a note is from its pitch, in hundredths of a semitone.
export function centsOff(recording, time, pitch) {
  const levels = range(-50, 50).map(cents => strength(recording, time, hertz(pitch + cents / 100)))
  return levels.indexOf(Math.max(...levels)) - 50
}
