#!/usr/bin/env node
// Freezes the built page in Chromium, which a page test can't do: its tab always gets its frames.
import assert from "node:assert/strict"
import { after, test } from "node:test"
import { openSite } from "./chromium.mjs"
import { click, countIn, drum, find, leaveWindow, pressKey, pressMouse, skipTo, texts, touch } from "./steps.mjs"
import { buildStudio } from "./studio.mjs"

const site = await openSite(process.env.SITE, buildStudio)
after(() => site.close())

const visit = use => site.visit({ width: 800, height: 600 }, use)
const isPaused = page => page.run(() => document.querySelector("dialog[aria-label=Paused]")?.open === true)

const sendSpace = (page, time) =>
  page.run(at => studio.send("main", new KeyboardEvent("keydown", { key: " ", code: "Space", bubbles: true }), at), time)

const drawFrames = (page, count = 3) => page.run(async count => {
  for (let i = 0; i < count; i++) await studio.frame()
}, count)

// Holds the page up from `from`. On waking, it hears of a Space at each of `strokes` before it draws.
async function freeze(page, from, length, strokes = []) {
  await skipTo(page, from)
  await page.run(time => studio.stall(time), length)
  for (const time of strokes) await sendSpace(page, time)
  await drawFrames(page)
}

// A place on one of these controls, or else near the window's edge, where the map is.
const aim = (page, selector, choice) => page.run((selector, choice) => {
  const controls = [...document.querySelectorAll(selector)]
  const control = controls[choice % (controls.length + 1)]
  if (!control) return { x: 20, y: 300 }
  const { x, y, width, height } = control.getBoundingClientRect()
  return { x: x + 0.3 * width, y: y + height / 2 }
}, selector, choice)

// The bolt's number and the points.
const progress = page => texts(page, ".progress > :first-child .label, .total")

// The summary's figures, by their labels. "Points, a new best" is given as "Points".
const figures = page => page.run(() => Object.fromEntries([...document.querySelectorAll(".summary dt")]
  .map(label => [label.textContent.split(",")[0], label.nextElementSibling.textContent])))

async function lastDuetPoints(page) {
  await countIn(page, "Hear your last duet")
  await leaveWindow(page)
  await click(page, "Skip to the end")
  return (await figures(page)).Points
}

for (const [length, strokes] of [[145_000, []], [145_000, [147_000]], [145_000, [3000, 7500]], [6000, []], [5001, []]]) {
  test(`a freeze of ${length} ms, with Space at [${strokes}], pauses a night and keeps the last duet`, async () => {
    await visit(async page => {
      await countIn(page, "Play")
      await drum(page, [1500, 3000, 4500, 5250])
      await skipTo(page, 141_000)
      await countIn(page, "Play again")
      await drum(page, [1500])
      await freeze(page, 2000, length, strokes)
      assert.ok(await isPaused(page), "It didn't wake paused")
      assert.deepEqual(await progress(page), ["BOLT 1 OF 12", "100"])

      await countIn(page, "Resume")
      await skipTo(page, -2900)
      assert.deepEqual(await texts(page, ".count-in"), ["4"])
      await skipTo(page, 100)
      assert.deepEqual(await progress(page), ["BOLT 1 OF 12", "0"])
      assert.deepEqual(await texts(page, ".prompt h2"), ["Meet the thunder"])

      await freeze(page, 2000, length, strokes)
      await click(page, "Go inside")
      assert.equal(await lastDuetPoints(page), "400")
    })
  })
}

test("after shorter delays, even two in a row, the night goes on, and their strokes count", async () => {
  await visit(async page => {
    await countIn(page, "Play")
    await drum(page, [1500])
    await freeze(page, 2000, 4000, [3000])
    assert.deepEqual([await isPaused(page), await progress(page)], [false, ["BOLT 1 OF 12", "200"]])
    await page.run(async () => {
      for (const length of [4980, 4980]) {
        studio.stall(length)
        await studio.frame()
      }
    })
    await drawFrames(page)
    assert.deepEqual([await isPaused(page), await progress(page)], [false, ["BOLT 2 OF 12", "200"]])
  })
})

test("a freeze pauses a practice, and doesn't count the try", async () => {
  await visit(async page => {
    await click(page, "Practice")
    await countIn(page, "Start")
    await drum(page, [1500])
    await freeze(page, 2000, 60_000)
    assert.ok(await isPaused(page), "It didn't wake paused")
    await click(page, "Finish")
    assert.equal((await texts(page, "tbody tr"))[0], "Bolt 1 0 Unfinished")
  })
})

test("a freeze just after the last bolt's turn ends the night, which is kept", async () => {
  await visit(async page => {
    await countIn(page, "Play")
    await drum(page, [1500])
    await freeze(page, 138_000, 60_000)
    assert.deepEqual([await isPaused(page), (await figures(page)).Points], [false, "100"])
    await click(page, "Choose a storm")
    assert.equal(await lastDuetPoints(page), "100")
  })
})

test("taps that were made in a freeze don't press the summary that it ends at", async () => {
  await visit(async page => {
    await countIn(page, "Play")
    const madeAt = Date.now() / 1000 - 0.1
    await freeze(page, 138_000, 6000)
    for (const press of [pressMouse, touch]) await press(page, await aim(page, ".actions button", 0), madeAt)
    assert.equal((await figures(page)).Points, "0")
    await pressMouse(page, await aim(page, ".actions button", 0))
    assert.deepEqual(await texts(page, ".prompt h2"), ["Get ready"])
  })
})

test("the demonstration goes on through a freeze", async () => {
  await visit(async page => {
    // It has no count-in to be timed from, so this goes two seconds into it by frames.
    await find(page, ".fork")
    await drawFrames(page, 100)
    await page.run(() => studio.stall(6000))
    await drawFrames(page)
    assert.deepEqual([await isPaused(page), await page.run(() => document.querySelectorAll(".title, .sweep").length)], [false, 2])
  })
})

// Whole numbers from `low` up to `high`, which are the same on every run.
function drawing(seed) {
  return (low, high) => {
    seed = seed * 48_271 % 2_147_483_647
    return low + seed % (high - low)
  }
}

// Plays the `taps` of a turn up to a drawn moment of it or its count-in, and freezes the page for a
// drawn time. What was done in that time then reaches it, in a drawn order among its frames.
async function interrupt(page, draw, start, taps) {
  const [from, length] = [20 * draw(start / 20, 299), 5000 + draw(1, 10 ** draw(1, 7))]
  await drum(page, taps.filter(time => time < from - 20))
  await skipTo(page, from)
  const standing = async () => [(await progress(page))[0], await page.run(() => ({ ...localStorage }))]
  const before = await standing()

  const madeAt = Date.now() / 1000 - 0.1
  await page.run(time => studio.stall(time), length)
  const arrivals = [
    () => page.run(() => studio.frame()),
    () => leaveWindow(page),
    // Real events have the real clock's stamps. This has the studio's, so only the drum may hear it.
    async () => await isPaused(page) || sendSpace(page, from + draw(0, length)),
    ...["Space", "Enter", "Escape"].map(key => () => pressKey(page, key, madeAt)),
    ...[pressMouse, touch].map(press => async () =>
      press(page, await aim(page, "dialog :is(button, input)", draw(0, 100)), madeAt)),
  ]
  const order = Array.from({ length: draw(0, 6) }, () => draw(0, arrivals.length))
  for (const choice of order) await arrivals[choice]()
  await drawFrames(page)

  const story = `Frozen at ${from} for ${length}, and then given [${order}]`
  assert.ok(await isPaused(page), `${story}, it isn't paused`)
  assert.deepEqual(await standing(), before, `${story}, it has moved on or saved something`)

  // What's done after waking does count.
  await pressKey(page, "Enter")
  assert.ok(!await isPaused(page), `${story}, Enter doesn't resume it`)
  await countIn(page)
}

// When the bolt that has just flashed has its claps.
const claps = page => page.run(() => studio.forks().map(fork => fork.time)
  .filter((time, i, times) => i === 0 || time - times[i - 1] >= 150))

const nextTurnAt = (page, time) => page.run(it => studio.timeFrom(it), time)

for (const seed of [20_270_109, 5_318_008]) {
  test(`a freeze in every turn costs a night or its recording only those turns (seed ${seed})`, async () => {
    await visit(async page => {
      const draw = drawing(seed)
      await countIn(page, "Play")
      for (let turn = 0; turn < 23; turn++) {
        await skipTo(page, 0)
        const taps = turn % 2 === 0 ? await claps(page) : [1500, 3000, 3750]
        await interrupt(page, draw, 0, [1200, ...taps])
        if (draw(0, 4) === 0) await interrupt(page, draw, -3400, [1200])
        await drum(page, taps)
        await nextTurnAt(page, 6000)
      }

      await skipTo(page, 3000)
      const played = await figures(page)
      assert.deepEqual([played["In step"], played.Strays], ["100%", "0"])
      assert.deepEqual((await texts(page, "li small")).filter(it => !it.startsWith("Your answer")), ["The storm’s opening phrase."])

      await countIn(page, "Listen back")
      for (let turn = 0; turn < 23; turn++) {
        await interrupt(page, draw, 0, [])
        await nextTurnAt(page, 6000)
      }

      await skipTo(page, 3000)
      assert.deepEqual(await figures(page), played)
    })
  })

  test(`a freeze in every try costs a practice only those tries (seed ${seed})`, async () => {
    await visit(async page => {
      const draw = drawing(seed)
      await click(page, "Practice")
      await countIn(page, "Start")
      for (let bolt = 1; bolt <= 6; bolt++) {
        await skipTo(page, 0)
        const taps = await claps(page)
        await interrupt(page, draw, 0, [1200, ...taps])
        for (const _ of [1, 2]) await interrupt(page, draw, -3400, taps)
        await drum(page, taps)
        await nextTurnAt(page, 9000)
      }

      await skipTo(page, 0)
      assert.deepEqual(await texts(page, "tbody tr"), [1, 2, 3, 4, 5, 6].map(bolt => `Bolt ${bolt} 1 Learned`))
    })
  })
}
