.request { grid-area: request; }
hgroup { text-align: center; }
hgroup p { margin: 0; color: var(--pencil); font-size: 0.8rem; letter-spacing: 0.15em; text-transform: uppercase; }
h2 { font-size: 1.5rem; font-style: italic; font-weight: 400; }
.wanted { width: 100%; border: 3px double var(--paper-edge); }
details { padding: 0; border: 0; }
summary { padding: 0.15rem 0; color: var(--primary-text); }
