// Works a page that `launch` has opened. The closures that are passed to `inPage` run in Chromium.
import assert from "node:assert/strict"
import { setTimeout as sleep } from "node:timers/promises"

export function controls(inPage) {
  async function waitFor(text) {
    const deadline = Date.now() + 60_000
    while (!(await inPage(text => document.body?.innerText.includes(text), text))) {
      assert.ok(Date.now() < deadline, `the page never showed "${text}"`)
      await sleep(50)
    }
  }

  // Gives the milliseconds from the click until the page has been drawn again.
  const click = label =>
    inPage(async label => {
      const labelOf = button => button.ariaLabel ?? button.textContent
      const buttons = [...document.querySelectorAll("button")]
      const start = performance.now()
      buttons.find(button => labelOf(button) === label).click()
      await new Promise(resolve => requestAnimationFrame(() => setTimeout(resolve)))
      return performance.now() - start
    }, label)

  // Goes to another page in the same tab, and presses Back after some seconds.
  async function leaveFor(seconds) {
    await inPage(() => void setTimeout(() => location.assign("/elsewhere")))
    await arriveAt("/elsewhere")
    await sleep(1000 * seconds)
    await inPage(() => void setTimeout(() => history.back()))
    await arriveAt("/")
  }

  async function arriveAt(path) {
    const deadline = Date.now() + 60_000

    // A call fails if it's made just as one page gives way to the other.
    while ((await inPage(() => location.pathname).catch(() => null)) !== path) {
      assert.ok(Date.now() < deadline, `the tab never came to ${path}`)
      await sleep(50)
    }
  }

  return { waitFor, click, leaveFor }
}
