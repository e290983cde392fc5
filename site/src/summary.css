.summary {
  position: absolute;
  inset: 0;
  display: grid;
  grid-template-columns: 100%;
  align-content: safe center;
  gap: 1.25rem;
  padding: 1.5rem max(1rem, 50% - 38rem);
  overflow-y: auto;
  background: #080c1ad8;
}

header { text-align: center }
h1 { margin: 0; font: italic 600 clamp(1.9rem, 6vw, 3rem) / 1.15 var(--font-heading); letter-spacing: 0; color: var(--drummer); outline: none }
p { margin: 0 }
.label { font-size: 0.72rem; letter-spacing: 0.12em; text-transform: uppercase; color: var(--faint) }

dl, .actions { display: flex; flex-wrap: wrap; justify-content: center; margin: 0 }
dl { gap: 0.75rem clamp(1.5rem, 4vw, 3rem); text-align: center }
dd { margin: 0; font: 600 clamp(1.3rem, 4vw, 1.8rem) / 1.2 var(--font-heading); font-variant-numeric: lining-nums }
.actions { gap: 0.5rem }

ol { display: grid; grid-template-columns: repeat(6, 1fr); gap: 0.6rem; margin: 0; padding: 0; list-style: none }
li { display: flex; flex-direction: column; min-width: 0; margin: 0; padding: 0.55rem 0.65rem; border: 1px solid var(--line); border-radius: var(--radius); background: #111933 }
.heading { display: flex; flex-wrap: wrap; justify-content: space-between; gap: 0 0.4rem; font-size: 0.75rem }
.heading span, small { color: var(--faint) }
small { display: block; flex: 1; margin-bottom: 0.4rem; font-size: 0.72rem; line-height: 1.3 }
li button { padding-inline: 0.3rem }
.notes { font-size: 0.65rem; margin-bottom: 0.3rem }

svg { display: block; width: 100%; height: auto; margin: 0.3rem 0 }
path { fill: none; stroke: #d9e1ff; stroke-width: 9; stroke-linejoin: round }
.twigs { stroke-width: 4; opacity: 0.5 }
.ring { fill: none; stroke: var(--line); stroke-width: 6 }
.tip.storm { fill: var(--storm) }
.tip.drummer { fill: var(--drummer) }

@media (max-width: 1100px) { ol { grid-template-columns: repeat(4, 1fr) } }
@media (max-width: 700px) { ol { grid-template-columns: repeat(2, 1fr) } }

@media (forced-colors: active) {
  .summary { background: Canvas }
  svg { forced-color-adjust: none; background: var(--night) }
}
