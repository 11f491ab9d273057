#!/usr/bin/env node
// Records what the built page's real speaker sounds, and checks its pitches, order and timing.
import assert from "node:assert/strict"
import { after, test } from "node:test"
import { launch } from "./helpers/chromium.mjs"
import { centsOff, glimpse, nameOf, pitchesAt } from "./helpers/hearing.mjs"
import { barOf, bars, majorScale, openPage } from "./helpers/page.mjs"

const browser = await launch(process.env.SITE)
after(browser.close)

// The closures that are passed to `inPage` run in Chromium.
async function openRecorded() {
  const page = await openPage(browser, { scripts: ["recorder.js"] })
  const { inPage } = page

  async function record() {
    const recording = await inPage(() => recorder.finish())
    assert.ok(recording.samples.every(sample => Math.abs(sample) < 1), "the sound is distorted")
    return recording
  }

  const playUntil = seconds => inPage(seconds => recorder.playUntil(seconds), seconds)
  return { ...page, playUntil, record }
}

// Each beat is its notes' names, or "" for silence, and its length in seconds. They follow one
// another from `start`, and have to be heard both just after they begin and just before they end.
function assertSounds(recording, start, beats) {
  const namesAt = time => pitchesAt(recording, time).map(nameOf).join(" ")
  for (const [names, seconds] of beats) {
    for (const time of [start + 0.1, start + seconds - glimpse]) {
      const heard = namesAt(time)
      assert.equal(heard, names, `at ${time.toFixed(2)} s it sounded "${heard}", not "${names}"`)
    }

    start += seconds
  }
}

const steady = names => names.split(" ").map(name => [name, 0.62])

test("each bar sounds its own note, in tune, when it's pressed", async () => {
  const page = await openRecorded()
  for (const [i, bar] of bars.entries()) {
    await page.click(bar)
    await page.playUntil(i + 1)
  }

  const recording = await page.record()
  for (const [i, name] of "C4 D4 E4 F4 G4 A4 B4 C5".split(" ").entries()) {
    assertSounds(recording, i, [[name, 0.5], ["", 0.5]])
    const cents = centsOff(recording, i + 0.1, 60 + majorScale[i])
    assert.ok(Math.abs(cents) <= 2, `${name} is ${cents} cents out of tune`)
  }
})

test("an example sounds its tune, a rest and its answer, in order and in time", async () => {
  const page = await openRecorded()
  await page.click("Wrong way")
  assertSounds(await page.record(), 0, [
    ...steady("C4 A4 G4 E4 F4 D4 E4"),
    ["", 0.7],
    ...steady("C4 A4 G4 B4 C5 A4 B4"),
    ["", 2],
  ])
})

test("a new sound cuts off the last one, with all of its notes that were still to come", async () => {
  const page = await openRecorded()
  await page.click("Wrong way")
  await page.playUntil(0.9)
  await page.click("re")
  const silence = Array(20).fill(["", 0.5])
  assertSounds(await page.record(), 0.9, [["D4", 0.5], ...silence])
})

test("sound comes back after the browser has suspended it", async () => {
  const page = await openRecorded()
  await page.click("do")
  await page.playUntil(1)
  await page.inPage(() => (recorder.isAwake = false))
  await page.click("sol")
  assertSounds(await page.record(), 1, [["G4", 0.5]])
})

test("a new tune, taken down from its sound alone, is marked right", async () => {
  const page = await openRecorded()
  await page.click("Start")
  const recording = await page.record()

  // The key's chords take 2.1 s, do takes 0.7 s, and so does the rest before the tune.
  const [home] = pitchesAt(recording, 2.2)
  const tune = [0, 1, 2, 3].map(i => pitchesAt(recording, 3.6 + 0.62 * i)[0])
  const chord = (...semitones) => semitones.map(above => nameOf(home + above)).join(" ")
  assertSounds(recording, 0, [
    [chord(-12, 0, 4, 7), 0.45],
    [chord(-7, 0, 5, 9), 0.45],
    [chord(-5, -1, 2, 7), 0.45],
    [chord(-12, 0, 4, 7), 0.75],
    [chord(0), 0.7],
    ["", 0.7],
    ...steady(tune.map(nameOf).join(" ")),
    ["", 2],
  ])

  await page.waitFor("Your turn")
  for (const pitch of tune) await page.click(barOf(pitch, home))
  await page.click("Check")
  await page.waitFor("Every note right")
})
