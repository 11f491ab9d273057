#!/usr/bin/env node
// Times Start, Check and Progress in the built page, with a full history of the longest tunes and
// answers.
import assert from "node:assert/strict"
import { after, test } from "node:test"
import { launch } from "./helpers/chromium.mjs"
import { openPage, storageKey } from "./helpers/page.mjs"

const browser = await launch(process.env.SITE)
after(browser.close)

const key = storageKey("progress")
const immediateMs = 200

const attempt = {
  melody: [0, 2, 4, 7, 5, 3, 1, 0, 2, 4, 2, 0],
  leap: 2,
  answer: [0, 1, 2, 3, 4, 5, 6, 7, 6, 5, 4, 3, 2, 1],
  listens: 1,
  key: "b_flat",
}
const longestAnswer = "do Blank sol re Blank Blank ti mi la Blank do fa ti Blank".split(" ")
const mistakes = Array(12).fill("wrong_direction")
const history = Array.from({ length: 2000 }, (_, i) => ({ number: i + 1, attempt, mistakes }))
const saved = {
  progress: { progress: { memory: { length: 12 }, history } },
  // A tune on do is the more work to compose.
  settings: { starts_and_ends_on_do: true },
}

test("with 2,000 tunes, Start, Check and Progress are immediate", async () => {
  const { inPage, waitFor, click } = await openPage(browser, { saved })
  const times = { Start: [], Check: [], Progress: [] }
  for (const [i, start] of ["Start", "Next tune", "Next tune"].entries()) {
    times.Start.push(await click(start))
    await waitFor("Your turn")
    for (const label of longestAnswer) await click(label)
    times.Check.push(await click("Check"))
    const kept = JSON.parse(await inPage(key => localStorage.getItem(key), key)).progress.history
    assert.deepEqual([kept.length, kept.at(-1).number], [2000, 2001 + i])
    assert.deepEqual(kept.at(-1).attempt.answer.slice(0, 3), [0, null, 4])
    assert.match(kept.at(-1).attempt.melody.join(""), /^0.+[07]$/)

    times.Progress.push(await click("Progress"))
    assert.ok(await inPage(row => document.body.innerText.includes(row), `Tune ${2001 + i}`))
    await click("Practice")

    // "Next tune" takes no press just after Check.
    await new Promise(resolve => setTimeout(resolve, 1000))
  }

  // A busy machine can hold up any one press, so the quickest is the page's own time.
  for (const [button, taken] of Object.entries(times)) {
    assert.ok(Math.min(...taken) < immediateMs, `${button} took ${taken.map(Math.round)} ms`)
  }
})
