// Steps that the scripts take in a page that has the studio.
export const click = (page, button) => page.run(text => studio.click(text), button)
export const countIn = (page, button) => page.run(text => studio.countIn(text), button)
export const expectFlash = page => page.run(() => studio.expectFlash())
export const skipTo = (page, time) => page.run(to => studio.skipTo(to), time)
export const leaveWindow = page => page.run(() => window.dispatchEvent(new Event("blur")))

export const drum = (page, times) => page.run(async times => {
  for (const time of times) {
    await studio.skipTo(time)
    await studio.send(".drum-pad", new PointerEvent("pointerdown", { button: 0, bubbles: true }), time)
  }
}, times)

// The theme is "dark" or "light". With none, the page has its usual look.
export const setTheme = (page, theme) => page.tell("Emulation.setEmulatedMedia", {
  features: theme ? [{ name: "forced-colors", value: "active" }, { name: "prefers-color-scheme", value: theme }] : [],
})
