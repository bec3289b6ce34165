.wanted { width: 100%; border: 3px double var(--paper-edge); }
details { padding: 0; border: 0; }
summary { min-height: 0; padding: 0.15rem 0; color: var(--primary-text); }

/* The picture shrinks to make room for the verdict. */
.judged { grid-template-columns: 1fr 5.5rem; align-items: center; }
.judged > :global(*) { grid-column: 1 / -1; }
.judged > hgroup { grid-column: 1; text-align: start; }
.judged > .wanted { grid-column: 2; }
