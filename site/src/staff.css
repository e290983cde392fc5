.staff {
  position: relative;
  height: 3.4em;
  background: linear-gradient(var(--line), var(--line)) 0 1.15em / 100% 2px no-repeat;
}

.staff span { position: absolute; translate: -50% }

.beat { top: 0.2em; height: 2em; width: 1px; background: var(--line); color: #7583a8 }
.beat.heard { background: #a9bfe860; color: var(--faint) }
.beat b { position: absolute; top: 100%; translate: -50%; font: italic 600 1.1em var(--font-heading) }
.beat.current b { color: white; scale: 1.35 }

.playhead { top: 0; height: 2.4em; width: 3px; border-radius: 2px; background: var(--turn) }

.clap {
  top: 0.15em;
  width: 0.9em;
  height: 0.9em;
  background: var(--tone, var(--storm));
  clip-path: polygon(50% 0, 100% 50%, 50% 100%, 0 50%);
}
.clap.accent { scale: 1.55 }
.clap.missed { clip-path: polygon(20% 0, 50% 30%, 80% 0, 100% 20%, 70% 50%, 100% 80%, 80% 100%, 50% 70%, 20% 100%, 0 80%, 30% 50%, 0 20%) }

.tap, .note { width: 0.62em; height: 0.62em; border-radius: 50% }
.tap { top: 1.45em; background: var(--tone) }
.tap.stray { background: none; border: 0.13em solid var(--tone) }
.note { top: 0.9em; scale: 1.4; background: var(--drummer) }

@media (forced-colors: active) {
  .staff { forced-color-adjust: none; --line: var(--faint); background-color: var(--night); box-shadow: 0 0.15em 0 0.35em var(--night) }
  .beat { color: var(--faint) }
  .beat.heard { background: var(--ink); color: var(--ink) }
}
