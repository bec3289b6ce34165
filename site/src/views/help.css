.help { width: min(38rem, 100vw - 2rem); max-width: none; background: var(--paper); color: var(--black-ink); }
h2 { font-size: 1.6rem; font-style: italic; font-weight: 400; outline: none; }
h3 { margin: 1rem 0 0; font-size: 1.05rem; }
p, ul { margin: 0.3rem 0 0; color: inherit; }
ul { padding-inline-start: 1.2rem; }
