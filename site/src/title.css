/* map.stet leaves room for this width, as `panel_width`. */
.title {
  --space: 1.25rem;
  --edge: 1.75rem;
  --side: 2.25rem;
  grid-area: panel;
  position: relative;
  display: flex;
  flex-direction: column;
  justify-content: safe center;
  gap: var(--space);
  width: min(27rem, 50vw);
  padding: var(--edge) var(--side);
  overflow-y: auto;
  background: linear-gradient(#0d1228, #080c1a);
  border-right: 1px solid var(--line);
}
.title > * { flex: none }

h1 { margin: 0; font: italic 600 3.4rem / 0.95 var(--font-heading); letter-spacing: -0.01em; color: var(--drummer) }
h1 { background: linear-gradient(var(--drummer) 45%, var(--storm) 60%) text; -webkit-text-fill-color: transparent }
h1 small { display: block; margin: 0.45rem 0 0.15rem; font: inherit; font-size: 1.4rem; letter-spacing: 0.01em; -webkit-text-fill-color: var(--faint) }

ol { display: grid; gap: 0.6rem; margin: 0; padding-left: 1.3rem; color: var(--faint); font-size: 0.95rem; line-height: 1.4 }
li { margin: 0 }
li b { color: var(--ink) }
li::marker { font: italic 600 1.1rem var(--font-heading); color: var(--drummer) }

.storms { display: grid; gap: 0.4rem }
.storms button {
  display: grid;
  grid-template-columns: 1fr auto;
  gap: 0;
  padding: 0.5rem 0.85rem;
  border: 1px solid var(--line);
  border-radius: var(--radius);
  text-align: left;
}
.storms button:hover { background: #ffffff0a }
.storms [aria-pressed=true] { border-color: var(--storm); background: #8fd3ff1a }
.storms small { grid-column: 1; color: var(--faint) }
.best { grid-area: 1 / 2 / 3; align-self: center; font-size: 0.85rem; color: var(--drummer) }

/* However small the panel is, and wherever it's scrolled to, this stays in view. */
.pinned {
  position: sticky;
  inset-block: calc(-1 * var(--edge));
  display: grid;
  gap: 0.5rem;
  margin: -0.5rem calc(-1 * var(--side));
  padding: 0.5rem var(--side);
  background: #090d1d;
  box-shadow: 0 0 0.3rem 0.1rem #090d1d;
}
.pinned :global(.alert) { margin: 0 }
#below-play { margin-top: calc(-1 * var(--space)); scroll-margin-bottom: 0.5rem }
.storms button, .title > button { scroll-margin-bottom: 7rem }

.start { display: flex; flex-wrap: wrap; align-items: center; justify-content: center; gap: 0.25rem 0.5rem }
.primary, .practice { flex: 1; height: 3rem }
.primary { font-size: 1.15rem }
.advice { margin: 0; font-size: 0.8rem; line-height: 1.45; color: var(--faint) }

/* This 700 is `widest_phone` in map.stet, and is in map.css too. */
@media (max-width: 700px) and (orientation: portrait) {
  .title { grid-area: prompt; width: auto; max-height: calc(72dvh - var(--notice-height)); --space: 0.75rem; --edge: 1rem; --side: 1rem; border: 0 }
  h1 { line-height: 1.15; font-size: min(1.9rem, 7.6vw); text-align: center; background: none; -webkit-text-fill-color: currentColor }
  h1 small { display: inline; font-size: 1rem }
  ol { gap: 0.3rem; font-size: 0.85rem }
  .storms button { padding-block: 0.3rem }
}

@media (max-height: 700px) and (orientation: landscape) {
  .title { --space: 0.7rem; --edge: 1rem; --side: 1.5rem }
  h1 { font-size: 1.9rem; line-height: 1.15; background: none; -webkit-text-fill-color: currentColor }
  h1 small { display: inline; font-size: 1rem }
  ol { gap: 0.3rem; font-size: 0.85rem }
  .storms { grid-template-columns: repeat(3, 1fr) }
  .storms button { display: block; padding: 0.3rem 0.5rem; font-size: 0.8rem; line-height: 1.25; white-space: normal }
  .storms small, .best { display: block; font-size: 0.7rem }
}

@media (forced-colors: active) {
  .storms button[aria-pressed=true] { border-color: Highlight; background: Highlight; color: HighlightText }
  .storms [aria-pressed=true] * { color: inherit }
}
