.controls {
  display: flex;
  flex-wrap: wrap;
  justify-content: center;
  gap: 0.5rem;
  margin-top: 0.75rem;
}

.go { min-width: 9rem; border-color: var(--gold); background: var(--gold); color: #241a05; font-weight: 700; outline-color: white; }
.go:hover:enabled { background: #ffd67d; }

.picks {
  display: flex;
  flex-wrap: wrap;
  align-items: center;
  justify-content: center;
  gap: 0.3rem;
  margin-top: 0.5rem;
  color: var(--desk-muted);
}

/* The pale edge keeps the darkest inks from sinking into the desk. */
.picks button {
  width: 1.9rem;
  height: 1.75rem;
  min-height: 0;
  padding: 0;
  border: 1px solid color-mix(in oklab, var(--ink) 45%, white);
  outline-color: var(--gold);
  background: var(--ink);
  color: white;
  font-weight: 700;
  touch-action: manipulation;
}

.picks button:hover:enabled { background: color-mix(in oklab, var(--ink) 80%, white); }

.stuck { margin-top: 0.5rem; color: #ffb4a8; text-align: center; }

.tally {
  margin-top: 0.5rem;
  color: var(--desk-muted);
  font-variant-numeric: lining-nums tabular-nums;
  text-align: center;
}

.tally span { color: color-mix(in oklab, var(--ink) 45%, white); }
.tally b { color: var(--desk-text); white-space: nowrap; }

@media (width < 46rem) {
  .controls { gap: 0.3rem; font-size: 0.9rem; }
  .controls button { padding-inline: 0.5rem; font-size: inherit; }
  .picks { font-size: 0.9rem; }
  .go { flex: 1; min-width: 0; }
}
