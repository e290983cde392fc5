#!/usr/bin/env node
// Measures in Chromium's pixels whether the built page can be read, in high-contrast themes.
import assert from "node:assert/strict"
import { after, test } from "node:test"
import { boxesOf } from "./boxes.mjs"
import { openSite } from "./chromium.mjs"
import { contrasts, expectReadable, findWords, stillPicture } from "./pixels.mjs"
import { click, countIn, drum, find, leaveWindow, setTheme, skipTo } from "./steps.mjs"
import { buildStudio } from "./studio.mjs"

const site = await openSite(process.env.SITE, buildStudio)
after(() => site.close())

// How much each match stands out from whatever is behind it.
async function visibility(page, selector) {
  const setVisibility = value => page.run((selector, value) => {
    for (const element of document.querySelectorAll(selector)) element.style.visibility = value
  }, selector, value)

  const shown = await stillPicture(page)
  await setVisibility("hidden")
  const hidden = await stillPicture(page)
  await setVisibility("")
  return page.run(contrasts, [shown, hidden], await boxesOf(page, selector))
}

async function expectSeen(page, selector, count) {
  const levels = await visibility(page, selector)
  assert.equal(levels.length, count, `The number of ${selector}`)
  for (const level of levels) assert.ok(level >= 3, `${selector} has a contrast of ${level.toFixed(1)}`)
}

// This looks between the first two beats, where the line is alone.
async function expectStaffLine(page) {
  const [{ x, y, width, height }] = await boxesOf(page, ".staff")
  const strip = { x: x + width / 16, y: y + height / 6, width: 1, height: height / 3 }
  const [level] = await page.run(contrasts, [await stillPicture(page)], [strip])
  assert.ok(level >= 3, `The staff's line has a contrast of ${level.toFixed(1)}`)
}

// The chosen button's face has to differ from that of each other one in its group.
async function expectChosen(page, group, name) {
  const selector = `[aria-label=${group}] [aria-pressed=true]`
  assert.equal((await page.run(findWords, selector))[0].text, name)
  await expectReadable(page, selector)
  const picture = await stillPicture(page)
  const faces = async it => (await boxesOf(page, it)).map(box => ({ x: box.x + box.width / 2, y: box.y + 3, width: 1, height: 1 }))
  const [chosen] = await faces(selector)
  for (const other of await faces(`[aria-label=${group}] [aria-pressed=false]`)) {
    const [level] = await page.run(contrasts, [picture, picture], [chosen], [other])
    assert.ok(level >= 3, `${name} differs from its neighbor by ${level.toFixed(1)}`)
  }
}

const inTheme = (theme, use) => site.visit({ width: 1280, height: 800 }, async page => {
  await setTheme(page, theme)
  return use(page)
})

for (const theme of ["dark", "light"]) {
  test(`in a ${theme} theme, the chosen storm, sight and speed can be read, and stand out`, async () => {
    await inTheme(theme, async page => {
      await find(page, ".storms")
      await expectChosen(page, "Storm", "Summer shower")
      await click(page, "Practice")
      await expectChosen(page, "Sight", "Sound in sight")
      await expectChosen(page, "Speed", "Full speed")
    })
  })

  test(`in a ${theme} theme, the rings, the forks and the staff's marks can be seen`, async () => {
    await inTheme(theme, async page => {
      await click(page, "Practice")
      await countIn(page, "Start")
      await drum(page, [1500])
      await skipTo(page, 2200)
      for (const [selector, count] of [[".clap", 4], [".tap", 1], [".playhead", 1], [".fork", 4], [".trunk", 1]]) {
        await expectSeen(page, selector, count)
      }

      await expectStaffLine(page)
      for (let ring = 2; ring <= 7; ring++) await expectSeen(page, `:nth-child(${ring} of .ring) > circle`, 1)
    })
  })

  test(`in a ${theme} theme, a summary's staffs have their claps and taps`, async () => {
    await inTheme(theme, async page => {
      await countIn(page, "Play")
      await drum(page, [1500, 2200, 3060, 4600])
      await skipTo(page, 141_000)
      for (const part of [".clap", ".tap"]) await expectSeen(page, `li:first-child ${part}`, 4)
      await expectStaffLine(page)
    })
  })
}

// Cuts the part of a box that's in the window into squares of 10 pixels.
function tilesOf({ left, right, top, bottom }) {
  const tiles = []
  for (let y = Math.ceil(top); y + 10 <= Math.min(bottom, 800); y += 10) {
    for (let x = Math.ceil(left); x + 10 <= right; x += 10) tiles.push({ x, y, width: 10, height: 10 })
  }
  return tiles
}

// In each theme, all of the screen's buttons can be read. Whatever the usual look shows in these
// `pictures` is about as clear, or has a contrast of 3 to 1.
async function expectNothingLost(page, screen, pictures) {
  const tiles = pictures ? (await boxesOf(page, pictures)).flatMap(tilesOf) : []
  const usual = await page.run(contrasts, [await stillPicture(page)], tiles)
  for (const theme of ["dark", "light"]) {
    await setTheme(page, theme)
    await expectReadable(page, `${screen} :is(button, h1)`)
    const themed = await page.run(contrasts, [await stillPicture(page)], tiles)
    const lost = tiles.filter((_, i) => usual[i] >= 1.5 && themed[i] < Math.min(3, 0.8 * usual[i]))
    assert.ok(lost.length === 0, `In a ${theme} theme, ${lost.length} tiles fade, such as ${JSON.stringify(lost[0])}`)
  }

  await setTheme(page)
}

test("on every screen, a theme loses no button's name, and nothing of the map or a staff", async () => {
  await inTheme(undefined, async page => {
    await countIn(page, "Play")
    await skipTo(page, -2000)
    await expectNothingLost(page, ".progress", ".scene, .staff")

    // These are a tap of each grade, a stray, an answer with an accent, and the three sights.
    await drum(page, [1500, 3060, 4600, 5300, 7500, 7560, 9000, 10_500])
    await expectNothingLost(page, ".progress", ".scene, .staff")
    await drum(page, [13_500, 14_200])
    for (const time of [15_600, 49_000, 98_000]) {
      await skipTo(page, time)
      await expectNothingLost(page, ".progress", ".scene, .staff")
    }

    await skipTo(page, 141_000)
    await click(page, "Correct for my timing")
    await expectNothingLost(page, ".summary", "li :is(svg, .staff)")
    await click(page, "Practice this bolt")
    await expectNothingLost(page, "dialog")
    await countIn(page, "Start")
    await leaveWindow(page)
    await expectNothingLost(page, "dialog")
    await click(page, "Finish")
    await expectNothingLost(page, ".report")
    await click(page, "Back", "Listen back")
    await leaveWindow(page)
    await expectNothingLost(page, "dialog")
    await click(page, "Go inside")
    await expectNothingLost(page, ".title", ".scene")

    // The pointer may be resting on the chosen storm, which now has a best.
    const [{ x, y }] = await boxesOf(page, ".storms button")
    await page.tell("Input.dispatchMouseEvent", { type: "mouseMoved", x: x + 20, y: y + 5 })
    await expectNothingLost(page, ".title")
    await click(page, "Sound and timing")
    await expectNothingLost(page, "dialog")
  })
})

test("by the flash alone, a theme leaves the coming forks as dim as they usually are", async () => {
  await inTheme(undefined, async page => {
    await click(page, "Practice", "By the flash alone")
    await countIn(page, "Start")
    await skipTo(page, 1400)
    const usual = await visibility(page, ".fork .core")
    for (const theme of ["dark", "light"]) {
      await setTheme(page, theme)
      assert.deepEqual(await boxesOf(page, ".front, .clap"), [])
      for (const [i, level] of (await visibility(page, ".fork .core")).entries()) {
        assert.ok(Math.abs(level / usual[i] - 1) < 0.2, `In a ${theme} theme, a fork has ${level} and not ${usual[i]}`)
      }
    }
  })
})
