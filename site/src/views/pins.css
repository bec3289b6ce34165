.pegs circle { fill: none; stroke: var(--pencil); stroke-width: 1.5; stroke-dasharray: 4 3; }
.offered circle { fill: #f0c05a80; stroke-width: 2.5; stroke-dasharray: none; }

.pin { outline: none; cursor: grab; }
.pin:active { cursor: grabbing; }
.pin path { fill: var(--black-ink); }
.pin text { fill: white; font-size: 24px; font-weight: 700; text-anchor: middle; }

.head { stroke: var(--paper); stroke-width: 2; }
.halo { fill: transparent; }
.selected .halo { fill: var(--gold); }
.pin:focus-visible .halo { stroke: var(--black-ink); stroke-width: 3; }

/* On a phone the sheet is small, and a pin still has to be large enough for a finger. */
@media (width < 34rem) {
  .body { transform: scale(1.45); }
  .halo { stroke: transparent; stroke-width: 24; }
}
