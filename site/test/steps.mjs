// Steps that the scripts take in a page that has the studio.
export const click = (page, ...buttons) => page.run(async buttons => {
  for (const button of buttons) await studio.click(button)
}, buttons)

export const find = (page, ...target) => page.run((selector, text) => studio.find(selector, text).then(() => {}), ...target)
export const countIn = (page, button) => page.run(text => studio.countIn(text), button)
export const expectFlash = page => page.run(() => studio.expectFlash())
export const skipTo = (page, time) => page.run(to => studio.skipTo(to), time)
export const leaveWindow = page => page.run(() => studio.leaveWindow())

export const texts = (page, selector) =>
  page.run(it => [...document.querySelectorAll(it)].map(each => each.innerText.replace(/\s+/g, " ")), selector)

export const drum = (page, times) => page.run(async times => {
  for (const time of times) {
    await studio.skipTo(time)
    await studio.send(".drum-pad", new PointerEvent("pointerdown", { button: 0, bubbles: true }), time)
  }
}, times)

const keys = {
  Space: { key: " ", code: "Space", windowsVirtualKeyCode: 32, text: " " },
  Enter: { key: "Enter", code: "Enter", windowsVirtualKeyCode: 13, text: "\r" },
  Escape: { key: "Escape", code: "Escape", windowsVirtualKeyCode: 27 },
}

// These three are real input, which presses whatever has the focus or is in that place. A
// `timestamp` dates it earlier, in seconds on the real clock.
export async function pressKey(page, name, timestamp) {
  const { text, ...key } = keys[name]
  await page.tell("Input.dispatchKeyEvent", { ...key, timestamp, type: "keyDown", text })
  await page.tell("Input.dispatchKeyEvent", { ...key, timestamp, type: "keyUp" })
}

export async function pressMouse(page, place, timestamp) {
  for (const type of ["mousePressed", "mouseReleased"]) {
    await page.tell("Input.dispatchMouseEvent", { type, timestamp, ...place, button: "left", clickCount: 1 })
  }
}

export async function touch(page, place, timestamp) {
  await page.tell("Input.dispatchTouchEvent", { type: "touchStart", timestamp, touchPoints: [place] })
  await page.tell("Input.dispatchTouchEvent", { type: "touchEnd", timestamp, touchPoints: [] })
}

// The theme is "dark" or "light". With none, the page has its usual look.
export const setTheme = (page, theme) => page.tell("Emulation.setEmulatedMedia", {
  features: theme ? [{ name: "forced-colors", value: "active" }, { name: "prefers-color-scheme", value: theme }] : [],
})
