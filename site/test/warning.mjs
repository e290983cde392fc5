#!/usr/bin/env node
// Fills the built page's storage in Chromium, and looks at the warning that nothing can be saved.
import assert from "node:assert/strict"
import { after, test } from "node:test"
import { boxesOf, isInside, overlaps } from "./boxes.mjs"
import { openSite } from "./chromium.mjs"
import { expectReadable } from "./pixels.mjs"
import { click, countIn, drum, find, leaveWindow, pressKey, pressMouse, setTheme, skipTo, texts } from "./steps.mjs"
import { buildStudio } from "./studio.mjs"

const site = await openSite(process.env.SITE, buildStudio)
after(() => site.close())

const warning = "[role=alert]"

function fillStorage() {
  for (let size = 2 ** 22, key = 0; size >= 1; key++) {
    try { localStorage.setItem(key, "x".repeat(size)) } catch { size /= 2 }
  }
}

// Starts at practice's choices, where one has just failed to be saved.
const withWarning = (width, height, use) => site.visit({ width, height }, async page => {
  await page.run(fillStorage)
  await click(page, "Practice", "Half speed")
  await find(page, warning, "Your changes couldn't be saved on this device")
  await use(page)
})

const windowBox = page => page.run(() => ({ left: 0, top: 0, right: innerWidth, bottom: innerHeight }))

// Each match is wholly in the window, and no part of it is under the warning.
async function expectClear(page, selector) {
  await page.run(() => Promise.all(document.querySelector("dialog")?.getAnimations().map(it => it.finished) ?? []))
  const [[cover], boxes] = [await boxesOf(page, warning), await boxesOf(page, selector)]
  const whole = await windowBox(page)
  assert.ok(boxes.length > 0, `There's no ${selector}`)
  for (const box of boxes) {
    assert.ok(isInside(box, whole), `${selector} is out of view`)
    assert.ok(!overlaps(box, cover), `${selector} is covered`)
  }
}

async function dismiss(page) {
  const [{ x, y, width, height }] = await boxesOf(page, `${warning} button`)
  await pressMouse(page, { x: x + width / 2, y: y + height / 2 })
  await page.run(() => studio.frame())
}

for (const [width, height] of [[375, 553], [320, 480], [1280, 800]]) {
  test(`at ${width} by ${height}, the warning can be read`, async () => {
    await withWarning(width, height, async page => {
      await expectReadable(page, warning)
      await click(page, "Cancel")
      await expectReadable(page, warning)
    })
  })

  test(`at ${width} by ${height}, it's off Start, Play, Practice, the staff and the pause button, until it's dismissed`, async () => {
    await withWarning(width, height, async page => {
      await page.run(() => document.querySelector("dialog").scrollTo(0, 10_000))
      await expectClear(page, "dialog .primary")
      await click(page, "Cancel")
      await expectClear(page, ".start :is(.primary, .practice)")
      await countIn(page, "Play")
      await skipTo(page, 1000)
      await expectClear(page, ".staff, [aria-label=Pause]")

      await dismiss(page)
      assert.deepEqual(await boxesOf(page, warning), [])
      assert.equal((await boxesOf(page, "main"))[0].height, height)
      await drum(page, [1500])
      assert.deepEqual(await texts(page, ".total"), ["100"])
    })
  })
}

test("dismissing it over a dialog leaves the dialog open, and in a night leaves Space drumming", async () => {
  await withWarning(375, 553, async page => {
    await dismiss(page)
    assert.deepEqual([(await boxesOf(page, warning)).length, (await boxesOf(page, "dialog")).length], [0, 1])
  })

  await withWarning(375, 553, async page => {
    await countIn(page, "Start")
    await dismiss(page)
    await pressKey(page, "Space")
    assert.equal((await boxesOf(page, ".struck")).length, 1)
  })
})

// Scrolls each control or staff of this screen just into view, from above and from below, and gives
// its name and its box each time.
function scrollToEach(screen, warning) {
  return [...document.querySelectorAll(`${screen} :is(button, input, .staff, h1, h2)`)]
    .filter(part => !part.closest(warning))
    .flatMap(part => ["start", "end"].map(block => {
      part.scrollIntoView({ block })
      return { name: part.ariaLabel ?? part.textContent, ...part.getBoundingClientRect().toJSON() }
    }))
}

// Names those that are then under the warning, or out of the window. A scroll may be a pixel off.
async function obstructed(page, screen) {
  const [[cover], whole] = [await boxesOf(page, warning), await windowBox(page)]
  const parts = await page.run(scrollToEach, screen, warning)
  assert.ok(parts.length > 0, `There's nothing in ${screen}`)
  return parts
    .map(part => ({ ...part, top: part.top + 1, bottom: part.bottom - 1 }))
    .filter(part => overlaps(part, cover) || part.top < whole.top || part.bottom > whole.bottom)
    .map(part => part.name)
}

const windows = [[320, 480], [375, 553], [420, 700], [568, 260], [740, 340], [1280, 800]]

for (const [i, [width, height]] of windows.entries()) {
  const theme = [undefined, "dark", "light"][i % 3]
  test(`at ${width} by ${height}, in ${theme ? `a ${theme} theme` : "the usual look"}, it's readable and covers nothing on any screen`, async () => {
    await withWarning(width, height, async page => {
      async function expectOutOfTheWay(screen) {
        await expectReadable(page, warning)
        assert.deepEqual(await obstructed(page, screen), [], `On ${screen}`)
        assert.ok(await page.run(it => {
          const list = document.querySelector(it).parentElement
          return list.scrollHeight <= list.clientHeight && list.scrollWidth <= list.clientWidth
        }, warning), "The warning is cut off")
      }

      await setTheme(page, theme)
      await page.tell("Emulation.setTouchEmulationEnabled", { enabled: width < 1000 })
      await expectOutOfTheWay("dialog")
      await countIn(page, "Start")
      await expectOutOfTheWay("main")
      await leaveWindow(page)
      await expectOutOfTheWay("dialog")
      await click(page, "Finish")
      await expectOutOfTheWay(".report")
      await click(page, "Back")
      await expectOutOfTheWay(".title")
      await click(page, "Sound and timing")
      await expectOutOfTheWay("dialog")
      await click(page, "Done")
      await countIn(page, "Play")
      await drum(page, [1500])
      await expectOutOfTheWay("main")
      await leaveWindow(page)
      await expectOutOfTheWay("dialog")
      await countIn(page, "Resume")
      await drum(page, [1500])
      await skipTo(page, 141_000)
      await expectOutOfTheWay(".summary")
    })
  })
}
