// Measures contrast and brightness in pictures of a page.
import assert from "node:assert/strict"

// Ends the styles' transitions, and stops the rain, so that two pictures can be compared.
export async function stillPicture(page) {
  await page.run(() => {
    for (const animation of document.getAnimations()) {
      if (animation.effect.getComputedTiming().endTime === Infinity) animation.pause()
      else animation.finish()
    }
  })
  return page.picture()
}

// WCAG's contrast in each box. In one picture, it's between the lightest and the darkest pixel. In
// two, it's the most that any pixel differs between them. The second may have boxes of its own.
export async function contrasts(pictures, ...boxes) {
  const linear = level => level <= 10 ? level / 3294.6 : ((level / 255 + 0.055) / 1.055) ** 2.4
  const luminances = data => Float32Array.from({ length: data.length / 4 }, (_, i) =>
    0.05 + 0.2126 * linear(data[4 * i]) + 0.7152 * linear(data[4 * i + 1]) + 0.0722 * linear(data[4 * i + 2]))
  const roundedUp = box => ({ ...box, width: Math.ceil(box.width), height: Math.ceil(box.height) })
  const [first, second] = await Promise.all(pictures.map(async (picture, which) =>
    (await studio.pixelsIn(picture, (boxes[which] ?? boxes[0]).map(roundedUp))).map(luminances)))
  return first.map((levels, box) => second
    ? levels.reduce((most, level, i) => Math.max(most, level / second[box][i], second[box][i] / level), 1)
    : levels.reduce((a, b) => Math.max(a, b)) / levels.reduce((a, b) => Math.min(a, b)))
}

// The most that the first picture is lighter than the second in each box, from 0 to 255.
export async function brightenings(pictures, boxes) {
  const [first, second] = await Promise.all(pictures.map(picture => studio.pixelsIn(picture, boxes, "grayscale(1)")))
  return first.map((levels, box) => levels.reduce((most, level, i) => Math.max(most, level - second[box][i]), 0))
}

// Each piece of text or icon in the matches that's in the window, with a box to measure it in. A
// text's is its middle, so that a button's edge isn't taken for ink.
export function findWords(selector) {
  const words = []
  for (const element of document.querySelectorAll(selector)) {
    const walker = document.createTreeWalker(element, NodeFilter.SHOW_TEXT)
    while (walker.nextNode()) {
      const range = document.createRange()
      range.selectNodeContents(walker.currentNode)
      const [box] = range.getClientRects()
      const text = walker.currentNode.data.trim()
      if (!box || !text) continue
      words.push({ text, x: box.x + box.width / 8, y: box.y + box.height / 4, width: 0.75 * box.width, height: box.height / 2 })
    }

    for (const icon of element.querySelectorAll("svg")) words.push({ text: "An icon", ...icon.getBoundingClientRect().toJSON() })
  }

  return words.filter(({ y, height }) => y >= 0 && y + height <= innerHeight)
}

export async function expectReadable(page, selector) {
  const picture = await stillPicture(page)
  const words = await page.run(findWords, selector)
  assert.ok(words.length > 0, `Nothing is written in ${selector}`)
  for (const [i, contrast] of (await page.run(contrasts, [picture], words)).entries()) {
    assert.ok(contrast >= 4.5, `"${words[i].text}" has a contrast of ${contrast.toFixed(1)}`)
  }
}
