.lens { outline: none; opacity: 0; pointer-events: none; }
.lens:focus { opacity: 1; }
circle { fill: #f0c05a40; stroke: var(--black-ink); stroke-width: 3; }
path { stroke: var(--black-ink); stroke-width: 8; stroke-linecap: round; }
