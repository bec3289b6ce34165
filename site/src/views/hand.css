.hand { grid-area: hand; display: grid; gap: 0.55rem; }

@media (width < 46rem) {
  .hand { margin-top: 0.9rem; }
}

/* A card has room for all that can be written on it, or the sliders would jump as it grew. */
.cards {
  display: grid;
  grid-template-columns: repeat(auto-fill, minmax(4.4rem, 1fr));
  grid-auto-rows: 8.9rem;
  gap: 0.5rem;
}

/* The tabs give up their own look, and share the grid with the button that adds a card. */
.cards :global([role="tablist"]) { display: contents; }

.cards :global([role="tab"]) {
  display: block;
  height: auto;
  margin: 0;
  padding: 0;
  border: 0;
  border-radius: 7px;
  background: none;
  box-shadow: none;
  outline-color: white;
  outline-offset: 4px;
}

.cards :global([role="tab"])::after { content: none; }
.cards :global([aria-selected="true"]) .face { box-shadow: 0 0 0 3px var(--gold); }

.face {
  position: relative;
  display: block;
  height: 100%;
  overflow: hidden;
  border-radius: 7px;
  background: var(--paper);
  color: var(--ink);
  box-shadow: 0 2px 4px #0006;
  line-height: 1.15;
  transition: translate 0.15s, opacity 0.15s;
}

.drawn { translate: 0 -0.45rem; }
.barred { opacity: 0.35; }

.front { display: grid; justify-items: center; padding-top: 0.25rem; }
.front b { position: absolute; top: 0.25rem; left: 0.35rem; font-size: 1.05rem; }
.front svg { width: 2.8rem; height: 2.8rem; margin-left: 1.1rem; }
.front svg > * { vector-effect: non-scaling-stroke; stroke-linejoin: round; }
.front rect, .original { fill: none; stroke: var(--paper-edge); }
.front polygon { fill: currentColor; fill-opacity: 0.22; stroke: currentColor; }
.flag { fill: currentColor; fill-opacity: 0.6; stroke: currentColor; }
.front circle { fill: currentColor; }

.way { color: var(--black-ink); font-size: 1.05rem; font-weight: 700; }
.extras { display: grid; justify-items: center; color: var(--pencil); font-size: 0.75rem; line-height: 1.08; }
.extras s { color: var(--stray); }

.foot {
  position: absolute;
  inset: auto 0 0;
  padding: 0.15rem;
  background: var(--ink);
  color: white;
  font-size: 0.85rem;
  font-variant-numeric: lining-nums tabular-nums;
}

.dead-end .foot { background: var(--stray); font-weight: 700; }

.add {
  flex-direction: column;
  height: auto;
  padding: 0.25rem;
  border: 1.5px dashed #ffffff45;
  background: none;
  box-shadow: none;
  color: var(--desk-muted);
  font-size: 0.85rem;
  white-space: normal;
}

.add:hover { background: #ffffff12; color: var(--desk-text); }

.revisions { display: flex; gap: 0.4rem; }
.revisions > :last-child { margin-inline-start: auto; }
