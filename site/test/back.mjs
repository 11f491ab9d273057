#!/usr/bin/env node
// Leaves the built page while it's sounding, and presses Back. Chromium holds a page's sound still
// while it's away, and lets it go on when it's restored, so the recorder's clock does the same here.
import assert from "node:assert/strict"
import { after, describe, test } from "node:test"
import { setTimeout as sleep } from "node:timers/promises"
import { launch } from "./helpers/chromium.mjs"
import { pitchesAt } from "./helpers/hearing.mjs"
import { barOf, openPage } from "./helpers/page.mjs"

const browser = await launch(process.env.SITE)
after(browser.close)

const homes = { A: 57, "B♭": 58, C: 60, D: 62, "E♭": 63, F: 65, G: 67 }

// She has one past tune, which is do sol fa re in C, and wrote its first three notes.
const attempt = { melody: [0, 4, 3, 1], leap: 4, answer: [0, 4, 3], listens: 1, key: "c" }
const history = [{ number: 1, attempt, mistakes: ["dropped_note"] }]
const saved = { progress: { progress: { history } } }

// The closures that are passed to `inPage` run in Chromium.
async function openWatched() {
  const page = await openPage(browser, { scripts: ["recorder.js", "watcher.js"], saved })
  const { inPage } = page
  let secondsPlayed = 0

  async function stayFor(seconds) {
    secondsPlayed += seconds
    const played = inPage(seconds => recorder.playUntil(seconds), secondsPlayed)
    await Promise.all([played, sleep(1000 * seconds)])
  }

  // Gives each light since Back, with the pitches that sounded as it came on.
  async function lightsAndSounds() {
    const lights = await inPage(() => window.lights)
    assert.ok(lights, "Back reloaded the page, and didn't restore it")
    const recording = await inPage(() => recorder.finish())
    const heardAt = seconds => pitchesAt(recording, secondsPlayed + seconds + 0.15)
    return lights.map(light => ({ ...light, pitches: heardAt(light.seconds) }))
  }

  return { ...page, stayFor, lightsAndSounds }
}

// Presses Blank and 3 as soon as the tune's first note lights up, if it ever does.
const interrupt = page =>
  page.inPage(async () => {
    while (!/Hold on to all|Your turn/.test(document.body.innerText)) {
      await new Promise(resolve => setTimeout(resolve, 20))
    }

    const buttons = [...document.querySelectorAll("button")]
    buttons.find(button => button.textContent === "Blank").click()
    document.body.dispatchEvent(new KeyboardEvent("keydown", { key: "3", bubbles: true }))
    buttons.find(button => button.ariaLabel === "mi").click()
  })

// She takes down what sounded as each note lit up, and that has to be the whole tune.
async function assertWholeListen(page, listens) {
  await interrupt(page)
  await page.waitFor("Your turn")
  const lights = await page.lightsAndSounds()
  assert.deepEqual(lights.map(light => light.place), [0, 1, 2, 3], "each note lights up in turn")
  assert.ok(lights.every(light => light.wasLocked), "the bars are locked until the last note")
  assert.equal(await page.inPage(() => document.querySelectorAll(".bead").length), 0)

  const facts = await page.inPage(() => document.querySelector(".facts").textContent)
  assert.ok(facts.endsWith(`· ${listens}`), facts)
  const home = homes[facts.split(" ")[0]]
  for (const { pitches } of lights) {
    assert.equal(pitches.length, 1, "one note sounds with each light")
    await page.click(barOf(pitches[0], home))
  }

  await page.click("Check")
  assert.match(await page.inPage(() => document.body.innerText), /Every note right/)
}

// The chords and a rest take 3.5 s, and each of the four notes 0.62 s.
const listens = {
  "8 s away, in the chords": { stays: [1], away: 8 },
  "2 s away, in the chords": { stays: [1], away: 2 },
  "a moment away, in the tune": { stays: [4.3], away: 0.5 },
  "going away twice": { stays: [1, 1], away: 2 },
}

describe("after Back", { concurrency: 2 }, () => {
  for (const [name, { stays, away }] of Object.entries(listens)) {
    test(`from ${name}, a new tune is heard whole, lit and locked`, async () => {
      const page = await openWatched()
      await page.click("Start")
      for (const seconds of stays) {
        await page.stayFor(seconds)
        await page.leaveFor(away)
      }

      await assertWholeListen(page, "1 listen")
    })
  }

  test("so is a second listen, but one that was over doesn't come again", async () => {
    const page = await openWatched()
    await page.click("Start")
    await page.stayFor(6.5)
    await page.waitFor("Your turn")
    await page.leaveFor(0.5)
    await page.stayFor(0.5)
    assert.match(await page.inPage(() => document.body.innerText), /Your turn/)

    await page.click("Hear the tune")
    await page.stayFor(0.3)
    await page.leaveFor(2)
    await assertWholeListen(page, "2 listens")
  })

  test("a sound that's no listen has its lights in step too", async () => {
    const page = await openWatched()
    for (const label of ["Progress", "Tune 1", "Hear the tune"]) await page.click(label)
    await page.stayFor(0.3)
    await page.leaveFor(2)
    await sleep(4000)
    const lights = await page.lightsAndSounds()
    assert.deepEqual(lights.map(light => light.pitches), [[60], [67], [65], [62]])
  })
})
