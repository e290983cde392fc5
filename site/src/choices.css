.choice { display: grid; grid-template-columns: repeat(3, minmax(0, 1fr)); gap: 0.3rem 0.4rem }
.choice span { grid-column: 1 / -1; font-weight: 500 }
.choice button {
  justify-content: center;
  min-height: 2.5rem;
  padding: 0.3rem 0.4rem;
  border: 1px solid var(--line);
  border-radius: var(--radius);
  line-height: 1.2;
  text-align: center;
  white-space: normal;
}
.choice button:hover { background: #ffffff0a }
.choice button[aria-pressed=true] { border-color: var(--storm); background: #8fd3ff1a }

.speeds { grid-template-columns: repeat(4, minmax(0, 1fr)) }
@media (max-width: 440px) { .speeds { grid-template-columns: repeat(2, minmax(0, 1fr)) } }

@media (forced-colors: active) { .choice button[aria-pressed=true] { border-color: Highlight; background: Highlight; color: HighlightText } }
