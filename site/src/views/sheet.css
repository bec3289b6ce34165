.sheet {
  position: relative;
  aspect-ratio: 1;
  border-radius: 3px;
  background: var(--paper);
  box-shadow: var(--lifted), inset 0 0 60px #b8975222;
  user-select: none;
}

.sheet > :global(*) {
  position: absolute;
  inset: 0;
  width: 100%;
  height: 100%;
}

.guide { opacity: 0.2; transition: opacity 0.6s; }

svg { overflow: visible; }

.finished svg { cursor: crosshair; }
.matched .guide { opacity: 0; }
.matched { box-shadow: var(--lifted), 0 0 0 3px var(--gold), 0 0 50px #f0c05a55; transition: box-shadow 0.8s; }
.finished :global(.pegs:not(.offered)) { display: none; }
