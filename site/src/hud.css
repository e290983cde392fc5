h2, p { margin: 0 }
h2 { font: italic 600 1.6rem / 1.15 var(--font-heading); letter-spacing: 0 }

.progress {
  position: absolute;
  inset: 0 0 auto;
  display: flex;
  align-items: start;
  gap: 1rem;
  padding: 1.1rem 1.5rem;
  text-shadow: 0 1px 8px var(--night);
  pointer-events: none;
}
.progress h2 { animation: announce 3s ease-out }
.label { font-size: 0.75rem; letter-spacing: 0.12em; text-transform: uppercase; color: var(--faint); white-space: nowrap }
.hint { color: var(--faint); font-size: 0.9rem }
.points { margin-left: auto; text-align: right }
.progress button { flex: none; border: 1px solid var(--line); pointer-events: auto }
.total { font: 600 2.2rem / 1.1 var(--font-heading); font-variant-numeric: lining-nums tabular-nums }

/* The speed is wider than the points, so the hint gets a row of its own, clear of the rings' labels. */
.practice { display: grid; grid-template-columns: 1fr auto auto; gap: 0 0.6rem }
.practice .hint { grid-column: 1 / -1 }
.speed { white-space: nowrap }

.prompt {
  --turn: var(--storm);
  grid-area: prompt;
  position: relative;
  display: grid;
  gap: 0.6rem;
  padding: 0.7rem max(1rem, 50% - 22rem) 0.6rem;
  border-top: 2px solid color-mix(in srgb, var(--turn) 45%, transparent);
  background: color-mix(in srgb, var(--turn) 7%, #070b17);
  transition: background 0.3s, border-color 0.3s;
}
.prompt.answering { --turn: var(--drummer) }
.prompt [role=status] { display: flex; align-items: baseline; justify-content: center; gap: 0 1rem }
.prompt h2 { color: var(--turn) }
.prompt p { color: #c6d1ea }

.count-in {
  position: absolute;
  inset: 0 0 15%;
  display: grid;
  place-items: center;
  font: italic 600 min(9rem, 30vh) var(--font-heading);
  text-shadow: 0 0 30px var(--storm);
  pointer-events: none;
}

@keyframes announce { from { color: var(--drummer); text-shadow: 0 0 18px var(--drummer) } }

@media (max-width: 700px) {
  .progress { padding: 0.7rem 1rem }
  .progress h2 { font-size: 1.25rem }
  .total { font-size: 1.6rem }
  .hint { font-size: 0.8rem }

  /* A caption that wrapped would move the map in the middle of a phrase. */
  .prompt p { font-size: min(0.8rem, 3.3vw); white-space: nowrap }
  .prompt [role=status] { flex-direction: column; align-items: center; margin-inline: -1rem; text-align: center }
}

@media (max-height: 520px) {
  .progress { padding: 0.5rem 1rem }
  .progress h2, .prompt h2 { font-size: 1.15rem }
  .prompt { gap: 0.1rem; padding-block: 0.2rem; font-size: 0.75rem }
}

/* The longest sight and speed share a line. If the sight wrapped, the hint would cover ring 7's labels. */
@media (max-width: 370px) { .practice h2 { font-size: 5vw } }

/* The theme's focus ring may be dark, so it goes on the button's face and not on the map. */
@media (forced-colors: active) { .progress button { forced-color-adjust: auto; background: ButtonFace; outline-offset: -5px } }
