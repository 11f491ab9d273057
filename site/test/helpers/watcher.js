// Runs in the page. From the moment that Back restores it, this notes each time that a note lights
// up, with its place and whether the bars have been locked all along.
addEventListener("pageshow", event => {
  if (!event.persisted) return
  const start = performance.now()
  const lights = (window.lights = [])
  let [lastPlace, wasLocked] = [-1, true]

  function look() {
    const notes = [...document.querySelectorAll(".pulse, .ring")]
    const place = notes.findIndex(note => note.classList.contains("lit"))
    wasLocked &&= document.querySelectorAll(".bar[aria-disabled=true]").length === 8
    const seconds = (performance.now() - start) / 1000
    if (place !== lastPlace && place >= 0) lights.push({ place, seconds, wasLocked })
    lastPlace = place
  }

  window.watcher?.disconnect()
  window.watcher = new MutationObserver(look)
  watcher.observe(document.body, { subtree: true, attributes: true, childList: true })

  // The observer wouldn't hear of a note that stays lit from before she left.
  setTimeout(look, 50)
})
