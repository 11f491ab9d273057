// Opens the built page, and says what the scripts know about it. They have their own scale, names
// and keys, so that a slip in the page's can't hide.
import { readFile } from "node:fs/promises"
import { controls } from "./controls.mjs"

export const bars = ["do", "re", "mi", "fa", "sol", "la", "ti", "do′"]
export const majorScale = [0, 2, 4, 5, 7, 9, 11, 12]
export const storageKey = name => `play-back-the-tune.${name}`

// The bar for a pitch, in the key whose do is `home`.
export const barOf = (pitch, home) => bars[majorScale.indexOf(pitch - home)]

// `scripts` names the files in this folder to run before the page's own, and `saved` has the
// `progress` or the `settings` that she starts with.
export async function openPage(browser, { scripts = [], saved = {} }) {
  const sources = scripts.map(name => readFile(new URL(name, import.meta.url), "utf8"))
  const stores = Object.entries(saved).map(
    ([name, value]) =>
      `localStorage["${storageKey(name)}"] ??= ${JSON.stringify(JSON.stringify(value))}`,
  )

  const inPage = await browser.open([...(await Promise.all(sources)), ...stores].join(";"))
  const page = { inPage, ...controls(inPage) }
  await page.waitFor("Start")
  return page
}
