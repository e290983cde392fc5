.report {
  position: absolute;
  inset: 0;
  display: grid;
  grid-template-columns: 100%;
  grid-auto-rows: max-content;
  align-content: safe center;
  gap: 1.25rem;
  padding: 1.5rem max(1rem, 50% - 13rem);
  overflow-y: auto;
  background: #080c1ad8;
}

header { text-align: center }
h1 { margin: 0; font: italic 600 clamp(1.7rem, 6vw, 2.6rem) / 1.15 var(--font-heading); letter-spacing: 0; color: var(--drummer); outline: none }
.label { margin: 0; font-size: 0.72rem; letter-spacing: 0.12em; text-transform: uppercase; color: var(--faint) }
button { justify-self: center; min-width: 8rem }

.lines { padding: 0.3rem 1.25rem; border: 1px solid var(--line); border-radius: var(--radius); background: #111933 }
.lines :global(*) { background: none; box-shadow: none; border-color: var(--line) }

@media (forced-colors: active) { .report { background: Canvas } }
