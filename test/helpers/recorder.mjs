// Records what the page sends to the loudspeakers. Chromium's own Web Audio does the work, but in an
// offline context whose clock moves only when the test says, so a busy machine changes nothing.
export const sample_rate = 48000

// This runs in the page, before the site's code.
export function install_recorder() {
  const sample_rate = 48000
  const longest = 100

  window.AudioContext = class extends OfflineAudioContext {
    // As in a strict browser, there's no sound until the page calls `resume`.
    #is_allowed = false
    #rendering = null

    constructor() {
      super(2, longest * sample_rate, sample_rate)
      window.recorder = this
    }

    get state() {
      return this.#is_allowed ? "running" : "suspended"
    }

    // A test can set `refuses_sound`, or make this slow by setting `waking` to a promise.
    async resume() {
      await window.waking
      if (window.refuses_sound) throw new DOMException("Not allowed", "NotAllowedError")
      this.#is_allowed = true
    }

    async play_until(seconds) {
      if (!this.#is_allowed) throw new Error("The page never resumed its AudioContext.")
      const paused = super.suspend(seconds)
      if (this.#rendering) super.resume()
      else this.#rendering = this.startRendering()
      await paused
    }

    // Gives the average of both ears as base64, up to the time that has been played.
    async finish() {
      const length = Math.round(this.currentTime * sample_rate)
      super.resume()
      const buffer = await this.#rendering
      const [left, right] = [0, 1].map(ear => buffer.getChannelData(ear).subarray(0, length))
      const reader = new FileReader()
      reader.readAsDataURL(new Blob([left.map((sample, at) => (sample + right[at]) / 2)]))
      await new Promise(done => (reader.onload = done))
      return reader.result.split(",")[1]
    }
  }
}

export const play_until = (page, seconds) => page.run(until => recorder.play_until(until), seconds)

export async function finish_recording(page) {
  const bytes = Buffer.from(await page.run(() => recorder.finish()), "base64")
  return new Float32Array(Uint8Array.from(bytes).buffer)
}
