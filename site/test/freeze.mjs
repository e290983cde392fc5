#!/usr/bin/env node
// Freezes the built page in Chromium, which a page test can't do: its tab always gets its frames.
import assert from "node:assert/strict"
import { after, test } from "node:test"
import { openSite } from "./chromium.mjs"
import { buildStudio } from "./studio.mjs"

const site = await openSite(process.env.SITE, buildStudio)
after(() => site.close())

const visit = use => site.visit({ width: 800, height: 600 }, use)
const click = (page, button) => page.run(text => studio.click(text), button)
const countIn = (page, button) => page.run(text => studio.countIn(text), button)
const skipTo = (page, time) => page.run(to => studio.skipTo(to), time)
const isPaused = page => page.run(() => document.querySelector("dialog[aria-label=Paused]")?.open === true)

const texts = (page, selector) =>
  page.run(it => [...document.querySelectorAll(it)].map(each => each.innerText.replace(/\s+/g, " ")), selector)

const drum = (page, times) => page.run(async times => {
  for (const time of times) {
    await studio.skipTo(time)
    await studio.send(".drum-pad", new PointerEvent("pointerdown", { button: 0, bubbles: true }), time)
  }
}, times)

const drawFrames = page => page.run(async () => {
  for (let i = 0; i < 3; i++) await studio.frame()
})

// Holds the page up from `from`. On waking, it hears of a Space at each of `strokes` before it draws.
async function freeze(page, from, length, strokes = []) {
  await skipTo(page, from)
  await page.run(async (length, strokes) => {
    studio.stall(length)
    for (const time of strokes) {
      await studio.send("main", new KeyboardEvent("keydown", { key: " ", code: "Space", bubbles: true }), time)
    }
  }, length, strokes)
  await drawFrames(page)
}

// The bolt's number and the points.
const progress = page => texts(page, ".progress > :first-child .label, .total")

async function lastDuetPoints(page) {
  await countIn(page, "Hear your last duet")
  await page.run(() => window.dispatchEvent(new Event("blur")))
  await click(page, "Skip to the end")
  return (await texts(page, "dd"))[0]
}

for (const [length, strokes] of [[145_000, []], [145_000, [147_000]], [145_000, [3000, 7500]], [6000, []], [5001, []]]) {
  test(`a freeze of ${length} ms, with Space at [${strokes}], pauses a night and keeps the last duet`, async () => {
    await visit(async page => {
      await countIn(page, "Play")
      await drum(page, [1500, 3000, 4500, 5250])
      await skipTo(page, 141_000)
      await countIn(page, "Play again")
      await drum(page, [1500])
      await freeze(page, 2000, length, strokes)
      assert.ok(await isPaused(page), "It didn't wake paused")
      assert.deepEqual(await progress(page), ["BOLT 1 OF 12", "100"])

      await countIn(page, "Resume")
      await skipTo(page, -2900)
      assert.deepEqual(await texts(page, ".count-in"), ["4"])
      await skipTo(page, 100)
      assert.deepEqual(await progress(page), ["BOLT 1 OF 12", "0"])
      assert.deepEqual(await texts(page, ".prompt h2"), ["Meet the thunder"])

      await freeze(page, 2000, length, strokes)
      await click(page, "Go inside")
      assert.equal(await lastDuetPoints(page), "400")
    })
  })
}

test("after shorter delays, even two in a row, the night goes on, and their strokes count", async () => {
  await visit(async page => {
    await countIn(page, "Play")
    await drum(page, [1500])
    await freeze(page, 2000, 4000, [3000])
    assert.deepEqual([await isPaused(page), await progress(page)], [false, ["BOLT 1 OF 12", "200"]])
    await page.run(async () => {
      for (const length of [4980, 4980]) {
        studio.stall(length)
        await studio.frame()
      }
    })
    await drawFrames(page)
    assert.deepEqual([await isPaused(page), await progress(page)], [false, ["BOLT 2 OF 12", "200"]])
  })
})

test("a freeze pauses a practice, and doesn't count the try", async () => {
  await visit(async page => {
    await click(page, "Practice")
    await countIn(page, "Start")
    await drum(page, [1500])
    await freeze(page, 2000, 60_000)
    assert.ok(await isPaused(page), "It didn't wake paused")
    await click(page, "Finish")
    assert.equal((await texts(page, "tbody tr"))[0], "Bolt 1 0 Unfinished")
  })
})

test("a freeze just after the last bolt's turn ends the night, which is kept", async () => {
  await visit(async page => {
    await countIn(page, "Play")
    await drum(page, [1500])
    await freeze(page, 138_000, 60_000)
    assert.deepEqual([await isPaused(page), (await texts(page, "dd"))[0]], [false, "100"])
    await click(page, "Choose a storm")
    assert.equal(await lastDuetPoints(page), "100")
  })
})

test("the demonstration goes on through a freeze", async () => {
  await visit(async page => {
    await page.run(() => studio.reachFlash())
    await freeze(page, 2000, 6000)
    assert.deepEqual([await isPaused(page), await page.run(() => document.querySelectorAll(".title, .sweep").length)], [false, 2])
  })
})
