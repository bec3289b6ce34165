.flea, .aim { pointer-events: none; }
.blurred { opacity: 0.18; }
.shadow { fill: #0003; }
.shell { fill: #7b3f1d; stroke: #2b1608; stroke-width: 1.4; }
.bands { fill: none; stroke: #d9a066; stroke-width: 1.1; }
.legs { fill: none; stroke: #2b1608; stroke-width: 2.2; stroke-linecap: round; stroke-linejoin: round; }
.thin { stroke-width: 1; }
.eye { fill: white; }
.aim { stroke-width: 2; stroke-dasharray: 2 8; stroke-linecap: round; }

@media (prefers-reduced-motion: reduce) {
  .blurred { display: none; }
}
