@import "stet/look";

@palette { color: #ffbf66; gray: cool }

/* Whatever comes from the storm is blue, and whatever comes from the porch is the color of its lamp. */
:root {
  --night: #0b1122;
  --storm: #8fd3ff;
  --drummer: #ffbf66;
  --perfect: #8ff0c0;
  --good: #d4ec8a;
  --loose: #f3d58a;
  --miss: #ff8e96;
  --ink: #eaf0ff;
  --faint: #a3b1d2;
  --line: #a9bfe830;
  --radius: 10px;
  --notice-height: 0px;
  --font-heading: "Iowan Old Style", "Palatino Linotype", Palatino, Georgia, "Liberation Serif", serif;
}

body { background: var(--night); color: var(--ink) }

main {
  position: fixed;
  inset: var(--notice-height) 0 0;
  overflow: hidden;
  display: grid;
  grid-template: "panel scene" minmax(0, 1fr) "panel prompt" auto / auto minmax(0, 1fr);
  background: var(--night);
  color: var(--ink);
}

.scene { grid-area: scene; position: relative; overflow: hidden; container-type: size }

button:not(.primary, .ghost, .plain, .drum-pad) { background: #1e2a4e }
button:not(.primary, .ghost, .plain, .drum-pad):hover { background: #2a3968 }

dialog { background: #111933; border: 1px solid var(--line); color: var(--ink) }
dialog h2 { font: italic 600 1.6rem var(--font-heading) }

/* Stet's notices, such as the warning that a save failed, get a strip of their own along the top.
   The page and its dialogs make way, since anywhere else they'd cover something. */
:root:has(#notices p) { --notice-height: 2rem }
@media (max-width: 26rem) { :root:has(#notices p) { --notice-height: 2.75rem } }
dialog { top: var(--notice-height); max-height: calc(100% - var(--notice-height) - 2em - 6px) }

#notices {
  inset: 0 0 auto;
  width: auto;
  max-width: none;
  height: var(--notice-height);
  margin: 0;
  padding: 0 0.75rem;
  overflow-y: auto;
  border: 0;
  border-radius: 0;
  box-shadow: none;
  background: var(--ink);
  color: var(--night);
  font-size: 0.85rem;
  line-height: 1.2;
}
#notices p { justify-content: center; min-height: 100%; margin: 0 }
#notices button { flex: none; min-height: 1.6rem; padding: 0 0.75rem; color: var(--ink); text-decoration: none }

/* The whole map is the drum. */
.drum-pad {
  all: unset;
  position: absolute;
  inset: 0;
  cursor: pointer;
  touch-action: none;
  -webkit-user-select: none;
  user-select: none;
  -webkit-tap-highlight-color: transparent;
}

.perfect { --tone: var(--perfect) }
.good { --tone: var(--good) }
.loose { --tone: var(--loose) }
.stray, .missed { --tone: var(--miss) }

/* A contrast theme replaces colors and drops backgrounds. The map, the staffs and a summary's bolts
   are drawn for the night, and their colors mean something, so they keep them. */
@media (forced-colors: active) {
  .scene { forced-color-adjust: none; color: var(--ink) }
  button:disabled { opacity: 1 }
}
