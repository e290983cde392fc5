// This runs inside the page. It stops the page's clock, so that a slow machine changes nothing, and
// gives it a sound card that records in place of playing. The rest of Web Audio is the browser's.
export function buildStudio() {
  const rate = 24_000, longestTake = 10, frameGap = 20
  let now = 1000, frames = new Map(), lastFrameId = 0, heldFrame, card, take, flash

  performance.now = () => now
  window.requestAnimationFrame = callback => (frames.set(++lastFrameId, callback), lastFrameId)
  window.cancelAnimationFrame = id => frames.delete(id)

  // As in a real browser, it's suspended and its clock is stopped until the page resumes it.
  window.AudioContext = class extends OfflineAudioContext {
    constructor() {
      super(2, rate * longestTake, rate)
      card = this
      if (studio.setupTime > 0) studio.stall(studio.setupTime)
    }

    async resume() { if (!studio.isSlowToWake) studio.wake() }
    get state() { return this.wokeAt === undefined ? "suspended" : "running" }
    get currentTime() { return (now - (this.wokeAt ?? now)) / 1000 }
    get baseLatency() { return studio.baseLatency / 1000 }
    get outputLatency() { return studio.outputLatency / 1000 }
  }

  const settle = () => new Promise(resolve => setTimeout(resolve))

  async function frame() {
    now += frameGap
    const due = frames
    frames = new Map()
    const time = heldFrame ?? now
    heldFrame = undefined
    for (const callback of due.values()) callback(time)
    await settle()
  }

  async function find(selector, text = "") {
    const deadline = Date.now() + 60_000
    while (Date.now() < deadline) {
      const match = [...document.querySelectorAll(selector)].find(it => it.textContent.includes(text))
      if (match) return match
      await frame()
    }
    throw new Error(`The page never showed ${selector} ${text}`)
  }

  // The nearest label is on the second ring. Sound takes 3 ms a meter, and crosses a ring in a beat.
  const beat = () => 3 * document.querySelector(".ring .distance").textContent.replace(/\D/g, "") / 2

  // All of its times are in milliseconds since the end of the latest `countIn`.
  window.studio = {
    baseLatency: 0,
    outputLatency: 0,
    isSlowToWake: false,
    setupTime: 0,
    find,
    frame,
    wake() { card.wokeAt ??= now },

    // Keeps the page busy. As in Chromium, the frame that this holds up keeps its old time.
    stall(time) {
      heldFrame = now + frameGap
      now += time
    },

    async click(text) {
      (await find("button", text)).click()
      await settle()
    },

    leaveWindow() { window.dispatchEvent(new Event("blur")) },

    // Starts a count-in, with this button if there is one, and times all from its end. That's half a
    // second and four beats after its first frame.
    async countIn(button) {
      if (button) await studio.click(button)
      await frame()
      flash = now + 500 + 4 * beat()
    },

    // Plays out the count-in, and checks that the bolt is first drawn as it ends.
    async expectFlash() {
      await find(".fork")
      if (now < flash || now >= flash + frameGap) throw new Error(`The bolt flashed at ${now - flash}`)
    },

    timeFrom(time) { flash += time },

    // Each fork on the map: when its sound arrives, which side of the drum it's on, and its box. The
    // rings are 100 units apart.
    forks: () => [...document.querySelectorAll(".fork")].map(fork => {
      const { e: x, f: y } = fork.transform.baseVal[0].matrix
      const box = fork.querySelector(".core").getBoundingClientRect().toJSON()
      return { time: Math.round(beat() * Math.hypot(x, y) / 100), side: Math.sign(x), box }
    }),

    async until(time) {
      while (now < flash + time) await frame()
    },

    // Gets there with a frame only every few seconds, which is too short a gap to be a freeze.
    async skipTo(time) {
      while (now < flash + time) {
        now = Math.max(now, Math.min(now + 4000, flash + time - frameGap))
        await frame()
      }
    },

    // Makes the styles' transitions and animations keep to this clock too, and leaves them still.
    async animateUntil(time) {
      while (now < flash + time) {
        await frame()
        for (const animation of document.getAnimations()) {
          animation.pause()
          animation.currentTime += frameGap
        }
      }
    },

    // Tells the page now of an event that happened at `time`.
    async send(selector, event, time) {
      Object.defineProperty(event, "timeStamp", { value: flash + time })
      document.querySelector(selector).dispatchEvent(event)
      await settle()
    },

    // The red, green, blue and opacity of each pixel in each box of a picture, after a CSS filter.
    async pixelsIn(picture, boxes, filter = "none") {
      const bitmap = await createImageBitmap(new Blob([Uint8Array.from(atob(picture), it => it.charCodeAt(0))]))
      const pen = new OffscreenCanvas(bitmap.width, bitmap.height).getContext("2d", { willReadFrequently: true })
      pen.filter = filter
      pen.drawImage(bitmap, 0, 0)
      return boxes.map(({ x, y, width, height }) => pen.getImageData(x, y, width, height).data)
    },

    // The highest level that reaches the ear in each millisecond, from `start` until `end`. The
    // left ear is 0.
    async levels(end, ears = [0, 1], start = 0) {
      take ??= await card.startRendering()
      const channels = ears.map(ear => take.getChannelData(ear))
      const first = flash + start - card.wokeAt - studio.baseLatency - studio.outputLatency
      return Array.from({ length: end - start }, (_, ms) => {
        const from = (first + ms) * rate / 1000
        if (from < 0) return 0
        return Math.max(...channels.flatMap(it => [...it.subarray(from, from + rate / 1000)]).map(Math.abs))
      })
    },
  }
}
