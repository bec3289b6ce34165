.request { grid-template: "title picture" "brief picture" 1fr "hint hint" / 1fr 6.5rem; gap: 0.3rem 0.75rem; }
hgroup { grid-area: title; }
.wanted { grid-area: picture; width: 100%; border: 3px double var(--paper-edge); }
.brief { grid-area: brief; }
details { grid-area: hint; padding: 0; border: 0; }
summary { min-height: 0; padding: 0.15rem 0; color: var(--primary-text); }

/* In a column of its own the picture is large, until the report needs the room. */
@media (width >= 68rem) {
  .request:not(.judged) { grid-template: "title" "picture" "brief" "hint" / 1fr; gap: 0.5rem; }
  .request:not(.judged) hgroup { text-align: center; }
  .judged { grid-template: "title picture" "hint hint" / 1fr 4.5rem; align-items: center; padding-bottom: 0.5rem; }
  .judged .brief { display: none; }
}
