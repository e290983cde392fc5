#!/usr/bin/env node
// Fills the built page's storage in Chromium, and looks at the warning that nothing can be saved.
import assert from "node:assert/strict"
import { after, test } from "node:test"
import { openSite } from "./chromium.mjs"
import { boxesOf, expectReadable } from "./pixels.mjs"
import { click, countIn, drum, leaveWindow, setTheme, skipTo } from "./steps.mjs"
import { buildStudio } from "./studio.mjs"

const site = await openSite(process.env.SITE, buildStudio)
after(() => site.close())

const warning = "[role=alert]"

function fillStorage() {
  for (let size = 2 ** 22, key = 0; size >= 1; key++) {
    try { localStorage.setItem(key, "x".repeat(size)) } catch { size /= 2 }
  }
}

// Starts at practice's choices, where one has just failed to be saved.
const withWarning = (width, height, use) => site.visit({ width, height }, async page => {
  await page.run(fillStorage)
  for (const button of ["Practice", "Half speed"]) await click(page, button)
  await page.run(it => studio.find(it, "Your changes couldn't be saved on this device"), warning)
  await use(page)
})

// Each match is wholly in the window, and no part of it is under the warning.
async function expectClear(page, selector) {
  await page.run(() => Promise.all(document.querySelector("dialog")?.getAnimations().map(it => it.finished) ?? []))
  const [[cover], boxes] = [await boxesOf(page, warning), await boxesOf(page, selector)]
  const [width, height] = await page.run(() => [innerWidth, innerHeight])
  assert.ok(boxes.length > 0, `There's no ${selector}`)
  for (const { left, right, top, bottom } of boxes) {
    assert.ok(left >= 0 && top >= 0 && right <= width && bottom <= height, `${selector} is out of view`)
    assert.ok(right <= cover.left || cover.right <= left || bottom <= cover.top || cover.bottom <= top, `${selector} is covered`)
  }
}

async function dismiss(page) {
  const [{ x, y, width, height }] = await boxesOf(page, `${warning} button`)
  for (const type of ["mousePressed", "mouseReleased"]) {
    await page.tell("Input.dispatchMouseEvent", { type, x: x + width / 2, y: y + height / 2, button: "left", clickCount: 1 })
  }
  await page.run(() => studio.frame())
}

for (const [width, height] of [[375, 553], [320, 480], [1280, 800]]) {
  test(`at ${width} by ${height}, the warning can be read`, async () => {
    await withWarning(width, height, async page => {
      await expectReadable(page, warning)
      await click(page, "Cancel")
      await expectReadable(page, warning)
    })
  })

  test(`at ${width} by ${height}, it's off Start, Play, Practice, the staff and the pause button, until it's dismissed`, async () => {
    await withWarning(width, height, async page => {
      await page.run(() => document.querySelector("dialog").scrollTo(0, 10_000))
      await expectClear(page, "dialog .primary")
      await click(page, "Cancel")
      await expectClear(page, ".start :is(.primary, .practice)")
      await countIn(page, "Play")
      await skipTo(page, 1000)
      await expectClear(page, ".staff, [aria-label=Pause]")

      await dismiss(page)
      assert.deepEqual(await boxesOf(page, warning), [])
      assert.equal((await boxesOf(page, "main"))[0].height, height)
      await drum(page, [1500])
      assert.equal(await page.run(() => document.querySelector(".total").textContent), "100")
    })
  })
}

test("dismissing it over a dialog leaves the dialog open, and in a night leaves Space drumming", async () => {
  await withWarning(375, 553, async page => {
    await dismiss(page)
    assert.deepEqual([(await boxesOf(page, warning)).length, (await boxesOf(page, "dialog")).length], [0, 1])
  })

  await withWarning(375, 553, async page => {
    await countIn(page, "Start")
    await dismiss(page)
    await page.tell("Input.dispatchKeyEvent", { type: "keyDown", key: " ", code: "Space", text: " " })
    assert.equal((await boxesOf(page, ".struck")).length, 1)
  })
})

// Scrolls each control or staff of this screen just into view, from above and from below. Names those
// that are then under the warning, or out of the window.
function obstructed(screen, warning) {
  const cover = document.querySelector(warning).getBoundingClientRect()
  const parts = [...document.querySelectorAll(`${screen} :is(button, input, .staff, h1, h2)`)]
  const found = parts.filter(part => !part.closest(warning) && ["start", "end"].some(block => {
    part.scrollIntoView({ block })
    const { left, right, top, bottom } = part.getBoundingClientRect()
    const isCovered = left < cover.right && cover.left < right && top + 1 < cover.bottom && cover.top < bottom - 1
    return isCovered || top < -1 || bottom > innerHeight + 1
  }))
  return parts.length === 0 ? [`There's nothing in ${screen}`] : found.map(part => part.ariaLabel ?? part.textContent)
}

const windows = [[320, 480], [375, 553], [420, 700], [568, 260], [740, 340], [1280, 800]]

for (const [i, [width, height]] of windows.entries()) {
  const theme = [undefined, "dark", "light"][i % 3]
  test(`at ${width} by ${height}, in ${theme ? `a ${theme} theme` : "the usual look"}, it's readable and covers nothing on any screen`, async () => {
    await withWarning(width, height, async page => {
      async function expectOutOfTheWay(screen) {
        await expectReadable(page, warning)
        assert.deepEqual(await page.run(obstructed, screen, warning), [], `On ${screen}`)
        assert.ok(await page.run(it => {
          const list = document.querySelector(it).parentElement
          return list.scrollHeight <= list.clientHeight && list.scrollWidth <= list.clientWidth
        }, warning), "The warning is cut off")
      }

      await setTheme(page, theme)
      await page.tell("Emulation.setTouchEmulationEnabled", { enabled: width < 1000 })
      await expectOutOfTheWay("dialog")
      await countIn(page, "Start")
      await expectOutOfTheWay("main")
      await leaveWindow(page)
      await expectOutOfTheWay("dialog")
      await click(page, "Finish")
      await expectOutOfTheWay(".report")
      await click(page, "Back")
      await expectOutOfTheWay(".title")
      await click(page, "Sound and timing")
      await expectOutOfTheWay("dialog")
      await click(page, "Done")
      await countIn(page, "Play")
      await drum(page, [1500])
      await expectOutOfTheWay("main")
      await leaveWindow(page)
      await expectOutOfTheWay("dialog")
      await countIn(page, "Resume")
      await drum(page, [1500])
      await skipTo(page, 141_000)
      await expectOutOfTheWay(".summary")
    })
  })
}
