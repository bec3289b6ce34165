.shelf { max-width: 100%; margin-inline-start: auto; }
.shelf :global([role="tablist"]) { flex-wrap: wrap; gap: 0; margin: 0; padding: 0; border: 0; box-shadow: none; }

.shelf :global([role="tab"]) {
  position: relative;
  display: grid;
  flex: none;
  justify-items: center;
  gap: 0.15rem;
  height: auto;
  margin: 0;
  padding: 0.35rem 0.3rem 0;
  border: 0;
  background: none;
  box-shadow: none;
  color: var(--desk-muted);
  outline-color: white;
}

.shelf :global([role="tab"])::after { content: none; }
.shelf :global([aria-selected="true"]) { color: var(--gold); }

.stamp {
  display: grid;
  place-items: center;
  width: 3rem;
  height: 3rem;
  border-radius: 3px;
  background: var(--paper-edge);
  color: var(--black-ink);
  font-size: 1.4rem;
  transition: background 0.15s;
}

.stamp :global(canvas) { width: 100%; }
.shelf :global(:hover) > .stamp { background: var(--paper); }
.shelf :global([aria-selected="true"]) .stamp { background: var(--paper); box-shadow: 0 0 0 2px var(--gold); }
.name { font-size: 0.8rem; line-height: 1.2; }

.seal {
  position: absolute;
  top: 0;
  left: calc(50% + 0.8rem);
  display: grid;
  place-items: center;
  width: 1.15rem;
  height: 1.15rem;
  border-radius: 50%;
  background: #1d7a4d;
  color: white;
  font-size: 0.7rem;
}

/* On a phone the shelf has two rows, so that no plate is out of sight. */
@media (width < 46rem) {
  .shelf { width: 100%; }
  .shelf :global([role="tablist"]) { display: grid; grid-template-columns: repeat(auto-fill, minmax(3.7rem, 1fr)); }
  .shelf :global([role="tab"]) { padding-inline: 0; }
  .name { font-size: 0.72rem; }
}
