#!/usr/bin/env node
// Looks at the built page in Chromium, for what its styles decide and a page test can't read.
import assert from "node:assert/strict"
import { after, test } from "node:test"
import { isInside, overlaps } from "./boxes.mjs"
import { openSite } from "./chromium.mjs"
import { brightenings } from "./pixels.mjs"
import { click, countIn, expectFlash, find, leaveWindow } from "./steps.mjs"
import { buildStudio } from "./studio.mjs"

const site = await openSite(process.env.SITE, buildStudio)
after(() => site.close())

// Sits through a shower until 2.6 seconds after this bolt's flash. It gives the box of each fork
// whose clap is still to come.
async function comingForks(bolt) {
  const flash = 12_000 * (bolt - 1)
  await studio.skipTo(flash)
  await studio.animateUntil(flash + 2600)
  return studio.forks().filter(fork => fork.time > 2600).map(fork => fork.box)
}

function hideForks() {
  for (const fork of document.querySelectorAll(".fork")) fork.style.display = "none"
}

// How much each fork that's still to come stands out from whatever is behind it.
async function forkBrightness(page, bolt) {
  const boxes = await page.run(comingForks, bolt)
  assert.ok(boxes.length > 0, `Bolt ${bolt} has no fork still to come`)
  const shown = await page.picture()
  await page.run(hideForks)
  return page.run(brightenings, [shown, await page.picture()], boxes)
}

test("in the last four bolts, a fork that's still to come can be seen, and is dim", async () => {
  await site.visit({ width: 1000, height: 700 }, async page => {
    await countIn(page, "Play")
    await expectFlash(page)
    const full = Math.min(...await forkBrightness(page, 1))
    for (const bolt of [9, 10, 11, 12]) {
      for (const level of await forkBrightness(page, bolt)) {
        assert.ok(level >= 40, `A fork of bolt ${bolt} can't be seen, at ${level} of 255`)
        assert.ok(level <= full / 2, `A fork of bolt ${bolt} isn't dim, at ${level} to the first bolt's ${full}`)
      }
    }
  })
})

// The rings' labels that show. A label's size is its type's on the screen, after the map's scaling.
function readLabels() {
  const labels = [...document.querySelectorAll(".ring text")]
    .filter(label => label.checkVisibility({ opacityProperty: true, visibilityProperty: true }))
    .map(label => ({
      text: label.textContent,
      size: parseFloat(getComputedStyle(label).fontSize) * label.getScreenCTM().a,
      ...label.getBoundingClientRect().toJSON(),
    }))
  return { labels, map: document.querySelector(".map").getBoundingClientRect().toJSON() }
}

function expectClearLabels({ labels, map }) {
  assert.deepEqual(labels.map(it => it.text).filter(text => !text.endsWith(" m")), [..."234567"])
  for (const [i, label] of labels.entries()) {
    assert.ok(label.size >= 12, `${label.text} is in type of ${label.size} pixels`)
    assert.ok(isInside(label, map), `${label.text} is cut off`)
    for (const other of labels.slice(0, i)) assert.ok(!overlaps(label, other), `${label.text} overlaps ${other.text}`)
  }
}

// Each window, and how many distances it has room for during a night.
const windows = [
  [740, 340, 3], [568, 230, 0], [568, 261, 3], [667, 375, 3], [700, 421, 6], [932, 430, 6],
  [320, 480, 6], [320, 700, 6], [390, 750, 6], [1280, 800, 6],
]

for (const [width, height, distances] of windows) {
  test(`at ${width} by ${height}, the rings' labels are 12 pixels or more, whole and apart`, async () => {
    await site.visit({ width, height }, async page => {
      await find(page, ".ring text")
      const onTitle = await page.run(readLabels)
      await click(page, "Play")
      const inPlay = await page.run(readLabels)
      expectClearLabels(inPlay)
      assert.equal(inPlay.labels.length, 6 + distances)
      expectClearLabels(onTitle)
    })
  })
}

// Further off, even the nearest ring's distance has four figures.
const movedStorms = [
  ["Rolling squall", "Half speed", "4,200 m"],
  ["Summer shower", "Half speed", "3,500 m"],
  ["Rolling squall", "A quarter faster", "1,680 m"],
]

for (const [width, height, distances] of windows) {
  test(`at ${width} by ${height}, they're whole and apart at half speed and a quarter faster too`, async () => {
    for (const [storm, speed, farthest] of movedStorms) {
      await site.visit({ width, height }, async page => {
        await click(page, storm, "Practice", speed, "Start")
        const inPractice = await page.run(readLabels)
        expectClearLabels(inPractice)
        assert.equal(inPractice.labels.length, 6 + distances)
        if (distances > 0) assert.equal(inPractice.labels.at(-1).text, farthest)
      })
    }
  })
}

// Scrolls to each of the buttons, and names those that are then cut off or covered.
async function unreachable(selector) {
  await studio.find(selector)
  return [...document.querySelectorAll(selector)].filter(button => {
    button.scrollIntoView({ block: "center" })
    const { left, right, top, bottom } = button.getBoundingClientRect()
    const [x, y] = [(left + right) / 2, (top + bottom) / 2]
    const edges = [[left + 1, y], [right - 1, y], [x, top + 1], [x, bottom - 1]]
    return !edges.every(point => button.contains(document.elementFromPoint(...point)))
  }).map(button => button.textContent)
}

for (const [width, height] of [[740, 340], [320, 480]]) {
  test(`at ${width} by ${height}, every button of the choices, the pause and the report can be reached`, async () => {
    await site.visit({ width, height }, async page => {
      await click(page, "Practice")
      assert.deepEqual(await page.run(unreachable, "dialog button"), [])
      await click(page, "Start")
      await leaveWindow(page)
      assert.deepEqual(await page.run(unreachable, "dialog :is(button, input)"), [])
      await click(page, "Finish")
      assert.deepEqual(await page.run(unreachable, ".report button"), [])
    })
  })
}

// The words of each element that matches, with the box that they take up and the element's own.
async function readWords(selector) {
  await studio.find(selector)
  return [...document.querySelectorAll(selector)].map(element => {
    const range = document.createRange()
    range.selectNodeContents(element)
    const [words, box] = [range, element].map(it => it.getBoundingClientRect().toJSON())
    return { text: element.textContent, words, box }
  })
}

async function expectWholeSpeeds(page) {
  const buttons = await page.run(readWords, "dialog [aria-label=Speed] button")
  assert.deepEqual(buttons.map(it => it.text), ["A quarter faster", "Full speed", "Two thirds", "Half speed"])
  for (const { text, words, box } of buttons) assert.ok(isInside(words, box), `${text} spills out of its button`)
}

for (const [width, height] of [[740, 340], [320, 480]]) {
  test(`at ${width} by ${height}, all four speeds can be read whole, in the choices and the pause`, async () => {
    await site.visit({ width, height }, async page => {
      await click(page, "Practice")
      await expectWholeSpeeds(page)
      await click(page, "Start")
      await leaveWindow(page)
      await expectWholeSpeeds(page)
    })
  })

  test(`at ${width} by ${height}, the longest speed's name is clear of each sight's and of the pause button`, async () => {
    for (const sight of ["Sound in sight", "Into the rain", "By the flash alone"]) {
      await site.visit({ width, height }, async page => {
        await click(page, "Practice", sight, "A quarter faster")
        await countIn(page, "Start")
        await expectFlash(page)
        const [named, speed, pause] = await page.run(readWords, ".progress :is(h2, button)")
        const { map } = await page.run(readLabels)
        assert.deepEqual([named.text, speed.text], [sight, "A quarter faster"])
        assert.ok(isInside(speed.words, map) && isInside(pause.box, map), "The heading is cut off")
        assert.ok(!overlaps(speed.words, named.words), `The speed overlaps ${sight}`)
        assert.ok(!overlaps(speed.words, pause.box), "The speed overlaps the pause button")
        assert.equal(named.box.height, speed.box.height, `${sight} wraps, and pushes the hint down the map`)
      })
    }
  })
}
