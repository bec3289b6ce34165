.sheet {
  position: relative;
  aspect-ratio: 1;
  border-radius: 3px;
  background: var(--paper);
  box-shadow: var(--lifted), inset 0 0 60px #b8975222;
  user-select: none;
}

.sheet > :global(*) {
  position: absolute;
  inset: 0;
  width: 100%;
  height: 100%;
}

.guide { opacity: 0.26; transition: opacity 0.6s; }

svg { overflow: visible; }

.finished svg { cursor: crosshair; }
.matched .guide { opacity: 0; }
.matched { box-shadow: var(--lifted), 0 0 0 3px var(--gold), 0 0 50px #f0c05a55; transition: box-shadow 0.8s; }
.finished :global(.pegs:not(.offered)) { display: none; }

/* The verdict comes down like a rubber stamp. */
.verdict { container-type: inline-size; color: var(--stray); }
.matched .verdict { color: #1d7a4d; }

.verdict span {
  position: absolute;
  top: 13%;
  left: 3%;
  padding: 0 0.4em;
  border: 0.2em double;
  border-radius: 0.25em;
  font-size: 3.2cqi;
  font-weight: 700;
  letter-spacing: 0.1em;
  text-transform: uppercase;
  rotate: -10deg;
}

@media (prefers-reduced-motion: no-preference) {
  .verdict span { animation: stamp 0.25s ease-in; }
}

@keyframes stamp {
  from { opacity: 0; scale: 2.2; }
}
