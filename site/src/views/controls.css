.controls {
  display: flex;
  flex-wrap: wrap;
  justify-content: center;
  gap: 0.5rem;
  margin-top: 0.75rem;
}

.go { min-width: 9rem; border-color: var(--gold); background: var(--gold); color: #241a05; font-weight: 700; outline-color: white; }
.go:hover:enabled { background: #ffd67d; }

.stuck { margin-top: 0.5rem; color: #ffb4a8; text-align: center; }

.tally {
  margin-top: 0.5rem;
  color: var(--desk-muted);
  font-variant-numeric: lining-nums tabular-nums;
  text-align: center;
}

.tally span { color: color-mix(in oklab, var(--ink) 45%, white); }
.tally b { color: var(--desk-text); white-space: nowrap; }

@media (width < 46rem) {
  .controls { gap: 0.3rem; font-size: 0.9rem; }
  .controls button { padding-inline: 0.5rem; font-size: inherit; }
  .go { flex: 1; min-width: 0; }
}
