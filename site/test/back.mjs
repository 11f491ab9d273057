#!/usr/bin/env node
// Leaves the built page while it's sounding, and presses Back. Chromium holds a page's sound still
// while it's away, and lets it go on when it's restored, so the recorder's clock does the same here.
import assert from "node:assert/strict"
import { readFile } from "node:fs/promises"
import { after, describe, test } from "node:test"
import { setTimeout as sleep } from "node:timers/promises"
import { launch } from "./helpers/chromium.mjs"
import { controls } from "./helpers/controls.mjs"
import { pitchesAt } from "./helpers/hearing.mjs"

const helper = name => readFile(new URL(`helpers/${name}`, import.meta.url), "utf8")
const scripts = [await helper("recorder.js"), await helper("watcher.js")]
const browser = await launch(process.env.SITE)
after(browser.close)

const bars = ["do", "re", "mi", "fa", "sol", "la", "ti", "do′"]
const majorScale = [0, 2, 4, 5, 7, 9, 11, 12]
const homes = { A: 57, "B♭": 58, C: 60, D: 62, "E♭": 63, F: 65, G: 67 }

// The closures that are passed to `inPage` run in Chromium.
async function openPage() {
  const inPage = await browser.open(scripts.join(";"))
  const { waitFor, click, leaveFor } = controls(inPage)
  let secondsPlayed = 0

  async function stayFor(seconds) {
    secondsPlayed += seconds
    await inPage(seconds => recorder.playUntil(seconds), secondsPlayed)
    await sleep(1000 * seconds)
  }

  // Gives each light since Back, with the pitches that sounded as it came on.
  async function lightsAndSounds() {
    const lights = await inPage(() => window.lights)
    assert.ok(lights, "Back reloaded the page, and didn't restore it")
    const recording = await inPage(() => recorder.finish())
    const heardAt = seconds => pitchesAt(recording, secondsPlayed + seconds + 0.15)
    return lights.map(light => ({ ...light, pitches: heardAt(light.seconds) }))
  }

  await waitFor("Start")
  return { inPage, waitFor, click, leaveFor, stayFor, lightsAndSounds }
}

// Presses Blank and 3 as soon as the tune's first note lights up, if it ever does.
const interrupt = page =>
  page.inPage(async () => {
    while (!document.querySelector(".pulse.lit") && !document.body.innerText.includes("Your turn")) {
      await new Promise(resolve => setTimeout(resolve, 20))
    }

    const buttons = [...document.querySelectorAll("button")]
    buttons.find(button => button.textContent === "Blank").click()
    document.body.dispatchEvent(new KeyboardEvent("keydown", { key: "3", bubbles: true }))
    buttons.find(button => button.ariaLabel === "mi").click()
  })

// She takes down what sounded as each note lit up, and that has to be the whole tune.
async function assertWholeListen(page, listens) {
  await interrupt(page)
  await page.waitFor("Your turn")
  const lights = await page.lightsAndSounds()
  assert.deepEqual(lights.map(light => light.place), [0, 1, 2, 3], "each note lights up in turn")
  assert.ok(lights.every(light => light.wasLocked), "the bars are locked until the last note")
  assert.equal(await page.inPage(() => document.querySelectorAll(".bead").length), 0)

  const facts = await page.inPage(() => document.querySelector(".facts").textContent)
  assert.ok(facts.endsWith(`· ${listens}`), facts)
  const home = homes[facts.split(" ")[0]]
  for (const { pitches } of lights) {
    assert.equal(pitches.length, 1, "one note sounds with each light")
    await page.click(bars[majorScale.indexOf(pitches[0] - home)])
  }

  await page.click("Check")
  assert.match(await page.inPage(() => document.body.innerText), /Every note right/)
}

describe("after Back", { concurrency: true }, () => {
  for (const seconds of [8, 2]) {
    test(`from ${seconds} s away, a new tune is heard whole, lit and locked`, async () => {
      const page = await openPage()
      await page.click("Start")
      await page.stayFor(1)
      await page.leaveFor(seconds)
      await assertWholeListen(page, "1 listen")
    })
  }
})
