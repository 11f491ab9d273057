// Works a page that `launch` has opened. The closures that are passed to `inPage` run in Chromium.
import assert from "node:assert/strict"

export function controls(inPage) {
  async function waitFor(text) {
    const deadline = Date.now() + 60_000
    while (!(await inPage(text => document.body?.innerText.includes(text), text))) {
      assert.ok(Date.now() < deadline, `the page never showed "${text}"`)
      await new Promise(resolve => setTimeout(resolve, 50))
    }
  }

  // Gives the milliseconds from the click until the page has been drawn again.
  const click = label =>
    inPage(async label => {
      const labelOf = button => button.ariaLabel ?? button.textContent
      const buttons = [...document.querySelectorAll("button")]
      const start = performance.now()
      buttons.find(button => labelOf(button) === label).click()
      await new Promise(resolve => requestAnimationFrame(() => setTimeout(resolve)))
      return performance.now() - start
    }, label)

  return { waitFor, click }
}
