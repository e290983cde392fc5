#!/usr/bin/env node
// Plays the built page in Chromium, records its whole mix, and finds the claps and the snare in the
// samples. The page tests stop at the Speaker port, and this goes on from there to the ear.
import assert from "node:assert/strict"
import { after, test } from "node:test"
import { openSite } from "./chromium.mjs"
import { buildStudio } from "./studio.mjs"

const site = await openSite(process.env.SITE, buildStudio)
after(() => site.close())

// When the level leaps. A clap or the snare raises it by over 0.2, and the gutter's drip by less.
function attacks(levels) {
  const found = []
  for (let at = 45; at < levels.length; at++) {
    const leaps = levels[at] > Math.max(...levels.slice(at - 45, at - 5)) + 0.2
    if (leaps && !found.some(earlier => at - earlier < 100)) found.push(at)
  }
  return found
}

// The limiter holds every sound back by 6 ms, and an attack takes a few more to rise.
function expectAttacks(levels, times) {
  const heard = attacks(levels).map(at => times.find(time => time <= at && at <= time + 12) ?? at)
  assert.deepEqual(heard, times)
}

async function sitThroughFirstBolt(storm, baseLatency, outputLatency) {
  Object.assign(studio, { baseLatency, outputLatency })
  await studio.click(storm)
  await studio.countIn("Play")
  await studio.expectFlash()
  await studio.until(5600)
  return studio.levels(5600)
}

test("each clap reaches the ear three seconds a kilometer after the flash, and none clips", async () => {
  const levels = await site.run(sitThroughFirstBolt, "Summer shower", 0, 0)
  expectAttacks(levels, [500, 1000, 1500, 1750].map(meters => 3 * meters))
  assert.ok(Math.max(...levels) < 1)
})

test("it does so through slow headphones too, and claps 180 ms apart are told apart", async () => {
  const levels = await site.run(sitThroughFirstBolt, "Tempest", 40, 200)
  expectAttacks(levels, [480, 840, 960, 1320, 1380, 1680].map(meters => 3 * meters))
})

test("at half speed the claps come twice as late, and a tick is heard, softer than a beat", async () => {
  const levels = await site.run(async () => {
    for (const button of ["Practice", "Half speed"]) await studio.click(button)
    // The recording is too short for the whole count-in as well.
    studio.isSlowToWake = true
    await studio.countIn("Start")
    await studio.find(".count-in", "3")
    studio.wake()
    await studio.find(".count-in", "1")
    await studio.expectFlash()
    await studio.until(3200)
    return studio.levels(3200, [0, 1], -1500)
  })

  // The levels start at the count-in's last beat.
  const peak = from => Math.max(...levels.slice(from, from + 30))
  assert.ok(1.5 * peak(700) < peak(750) && peak(750) < peak(0) / 2, `${[0, 700, 750].map(peak)}`)
  expectAttacks(levels.slice(1500), [3000])
})

test("a quarter faster the claps come sooner, and a tempest's two sixteenths are heard as one", async () => {
  const levels = await site.run(async () => {
    for (const button of ["Tempest", "Practice", "A quarter faster"]) await studio.click(button)
    await studio.countIn("Start")
    await studio.expectFlash()
    await studio.until(4400)
    return studio.levels(4400)
  })
  expectAttacks(levels, [384, 672, 768, 1056, 1344].map(meters => 3 * meters))
  assert.ok(Math.max(...levels) < 1)
})

test("a fork to one side of the trunk is louder in that ear", async () => {
  const { sides, left, right } = await site.run(async () => {
    await studio.countIn("Play")
    await studio.expectFlash()
    const sides = studio.forks().map(fork => fork.side)
    await studio.until(5400)
    return { sides, left: await studio.levels(5400, [0]), right: await studio.levels(5400, [1]) }
  })
  const loudness = (ear, at) => ear.slice(at, at + 100).reduce((sum, level) => sum + level)
  const louder = [3000, 4500, 5250].map(at => Math.sign(loudness(right, at) - loudness(left, at)))
  assert.deepEqual(louder, [1, -1, 1])
  assert.deepEqual(sides.slice(1), louder)
})

test("a tap that a busy page hears of late is judged as it was made, and sounds at once", async () => {
  const { verdicts, levels } = await site.run(async () => {
    const key = (key, code) => new KeyboardEvent("keydown", { key, code, bubbles: true })
    const taps = [
      [1500, key(" ", "Space")],
      [3000, key("Enter", "Enter")],
      [4500, new PointerEvent("pointerdown", { button: 0, bubbles: true })],
    ]
    const verdicts = []
    await studio.countIn("Play")
    await studio.expectFlash()
    for (const [time, event] of taps) {
      await studio.until(time + 400)
      await studio.send(".drum-pad", event, time)
      verdicts.push((await studio.find(".verdict")).textContent)
    }

    return { verdicts, levels: await studio.levels(5000) }
  })
  assert.deepEqual(verdicts, ["Perfect", "Perfect", "Perfect"])
  expectAttacks(levels, [1500, 1900, 3000, 3400, 4500, 4900])
})

test("a sound card that wakes late doesn't play the claps that it slept through", async () => {
  const levels = await site.run(async () => {
    studio.isSlowToWake = true
    await studio.countIn("Play")
    await studio.expectFlash()
    await studio.until(2000)
    studio.wake()
    await studio.until(3100)
    return studio.levels(3100)
  })
  expectAttacks(levels, [3000])
})

test("a phone that takes two seconds to make the sounds still counts in from four", async () => {
  const first = await site.run(async () => {
    studio.setupTime = 2000
    await studio.click("Play")
    return (await studio.find(".count-in")).textContent
  })
  assert.equal(first, "4")
})

test("however long Play or Resume keeps the page busy, the whole count-in follows", async () => {
  const counts = await site.run(async () => {
    const counts = []
    for (const [button, busy] of [["Play", 9000], ["Resume", 600], ["Resume", 3000]]) {
      await studio.click(button)
      studio.stall(busy)
      const start = performance.now()
      await studio.find(".fork")
      counts.push(performance.now() - start)
      studio.leaveWindow()
    }
    return counts
  })

  // That's half a second and four beats, from the first frame.
  assert.deepEqual(counts, [3520, 3520, 3520])
})

test("leaving the window silences a clap that's already with the speaker", async () => {
  const levels = await site.run(async () => {
    await studio.countIn("Play")
    await studio.expectFlash()
    await studio.until(1200)
    studio.leaveWindow()
    await studio.find("dialog")
    return studio.levels(3500)
  })
  assert.ok(Math.max(...levels.slice(0, 1200)) > 0.1)
  assert.ok(Math.max(...levels.slice(1500)) < 0.001)
})

test("the sound comes back after a pause, at the volume that was chosen in it", async () => {
  async function resumeAt(volume) {
    await studio.countIn("Play")
    await studio.expectFlash()
    studio.leaveWindow()
    const slider = await studio.find("dialog input")
    slider.value = volume
    slider.dispatchEvent(new Event("input", { bubbles: true }))
    await studio.countIn("Resume")
    await studio.expectFlash()
    await studio.until(1600)
    return studio.levels(1600)
  }

  const loud = await site.run(resumeAt, 100), soft = await site.run(resumeAt, 50)
  expectAttacks(loud, [1500])
  assert.ok(Math.max(...loud) < 1)
  assert.ok(0.05 < Math.max(...soft) && Math.max(...soft) < Math.max(...loud) / 2)
  assert.equal(Math.max(...await site.run(resumeAt, 0)), 0)
})
