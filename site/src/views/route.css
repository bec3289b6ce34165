.route, .route-lines { overflow: hidden; pointer-events: none; stroke-linecap: round; }
.casing { fill: none; stroke: var(--paper); stroke-width: 13; }
.leg { fill: none; stroke: currentColor; stroke-width: 5; }
.stop { fill: currentColor; stroke: var(--paper); stroke-width: 2; }
.label { fill: var(--paper); stroke: currentColor; stroke-width: 2.5; }
.end { fill: none; stroke: var(--black-ink); stroke-width: 5; }
.arrow { fill: var(--black-ink); stroke: var(--paper); stroke-width: 4; stroke-linejoin: round; }
text { fill: currentColor; font-size: 22px; font-weight: 700; text-anchor: middle; }
