// Runs in the page, and takes the place of the sound card. Chromium's own Web Audio renders all that
// the page plays into a buffer, by a clock that only the test moves, so a slow machine hears the same.
window.AudioContext = class extends OfflineAudioContext {
  // Like a phone's, it starts asleep, and plays nothing until the page resumes it.
  isAwake = false
  #rendering = null

  constructor() {
    super({ sampleRate: 16000, length: 16000 * 20 })
    window.recorder = this
  }

  get state() {
    return this.isAwake ? "running" : "suspended"
  }

  async resume() {
    this.isAwake = true
  }

  async playUntil(seconds) {
    const paused = this.suspend(seconds)
    this.#play()
    await paused
  }

  async finish() {
    this.#play()
    const buffer = await this.#rendering
    return { rate: buffer.sampleRate, samples: Array.from(buffer.getChannelData(0)) }
  }

  #play() {
    if (!this.isAwake) throw new Error("the page left its sound suspended")
    if (this.#rendering) super.resume()
    else this.#rendering = this.startRendering()
  }
}
