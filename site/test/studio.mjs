// This runs inside the page. It stops the page's clock, so that a slow machine changes nothing, and
// gives it a sound card that records in place of playing. The rest of Web Audio is the browser's.
export function buildStudio() {
  const rate = 24_000, longestTake = 10, frameGap = 20
  let now = 1000, frames = new Map(), lastFrameId = 0, heldFrame, card, take, flash

  performance.now = () => now
  window.requestAnimationFrame = callback => (frames.set(++lastFrameId, callback), lastFrameId)
  window.cancelAnimationFrame = id => frames.delete(id)

  // As in a real browser, it's suspended and its clock is stopped until the page resumes it.
  window.AudioContext = class extends OfflineAudioContext {
    constructor() {
      super(2, rate * longestTake, rate)
      card = this
      if (studio.setupTime > 0) studio.stall(studio.setupTime)
    }

    async resume() { if (!studio.isSlowToWake) studio.wake() }
    get state() { return this.wokeAt === undefined ? "suspended" : "running" }
    get currentTime() { return (now - (this.wokeAt ?? now)) / 1000 }
    get baseLatency() { return studio.baseLatency / 1000 }
    get outputLatency() { return studio.outputLatency / 1000 }
  }

  const settle = () => new Promise(resolve => setTimeout(resolve))

  async function frame() {
    now += frameGap
    const due = frames
    frames = new Map()
    const time = heldFrame ?? now
    heldFrame = undefined
    for (const callback of due.values()) callback(time)
    await settle()
  }

  async function find(selector, text = "") {
    const deadline = Date.now() + 60_000
    while (Date.now() < deadline) {
      const match = [...document.querySelectorAll(selector)].find(it => it.textContent.includes(text))
      if (match) return match
      await frame()
    }
    throw new Error(`The page never showed ${selector} ${text}`)
  }

  // All of its times are in milliseconds since the latest flash that `reachFlash` or `countIn` found.
  window.studio = {
    baseLatency: 0,
    outputLatency: 0,
    isSlowToWake: false,
    setupTime: 0,
    find,
    frame,
    wake() { card.wokeAt ??= now },

    // Keeps the page busy. As in Chromium, the frame that this holds up keeps its old time.
    stall(time) {
      heldFrame = now + frameGap
      now += time
    },

    async click(text) {
      (await find("button", text)).click()
      await settle()
    },

    // Presses a button that starts a count-in, and returns at the frame that shows the bolt.
    async start(button) {
      await studio.click(button)
      await find(".count-in")
      await studio.reachFlash()
    },

    // Starts a shower's count-in, with this button if there is one, and times all from its end.
    async countIn(button) {
      if (button) await studio.click(button)
      await frame()
      flash = now + 3500
    },

    timeFrom(time) { flash += time },

    async reachFlash() {
      await find(".fork")
      flash = now
    },

    async until(time) {
      while (now < flash + time) await frame()
    },

    // Gets there with a frame only every few seconds, which is too short a gap to be a freeze.
    async skipTo(time) {
      while (now < flash + time) {
        now = Math.max(now, Math.min(now + 4000, flash + time - frameGap))
        await frame()
      }
    },

    // Makes the styles' transitions and animations keep to this clock too, and leaves them still.
    async animateUntil(time) {
      while (now < flash + time) {
        await frame()
        for (const animation of document.getAnimations()) {
          animation.pause()
          animation.currentTime += frameGap
        }
      }
    },

    // Tells the page now of an event that happened at `time`.
    async send(selector, event, time) {
      Object.defineProperty(event, "timeStamp", { value: flash + time })
      document.querySelector(selector).dispatchEvent(event)
      await settle()
    },

    // The highest level that reaches the ear in each millisecond, from `start` until `end`. The
    // left ear is 0.
    async levels(end, ears = [0, 1], start = 0) {
      take ??= await card.startRendering()
      const channels = ears.map(ear => take.getChannelData(ear))
      const first = flash + start - card.wokeAt - studio.baseLatency - studio.outputLatency
      return Array.from({ length: end - start }, (_, ms) => {
        const from = (first + ms) * rate / 1000
        if (from < 0) return 0
        return Math.max(...channels.flatMap(it => [...it.subarray(from, from + rate / 1000)]).map(Math.abs))
      })
    },
  }
}
