@import "stet/look";

@palette { color: #24499b; gray: warm }

/* The page is paper on a dark desk, so it looks the same in light and dark mode. */
:root {
  --desk: #1b2430;
  --desk-text: #efe6d2;
  --desk-muted: #aab2bd;
  --paper: #faf4e4;
  --paper-edge: #d9ccac;
  --pencil: #6b6153;
  --black-ink: #2b2622;
  --stray: #d0211c;
  --gold: #f0c05a;
  --lifted: 0 1px 2px #0006, 0 8px 24px #0005;
  --font-sans: "Iowan Old Style", "Palatino Linotype", Palatino, Georgia, "Liberation Serif", serif;
  --font-heading: var(--font-sans);
  --font-size: 16px;
  --radius: 6px;
  background: var(--desk);
}

body { background: none; }

.page {
  /* The sheet is as large as it can be with the masthead and the controls still in view. */
  --sheet: clamp(26rem, min(100dvh - 14rem, 100vw - 43rem), 60rem);
  min-height: 100dvh;
  padding: 0.75rem 1.25rem 1rem;
  color: var(--desk-text);
  background: radial-gradient(ellipse at 50% 35%, #2a3748, var(--desk) 75%);
  font-variant-numeric: lining-nums;
}

.masthead, .desk {
  max-width: calc(var(--sheet) + 44rem);
  margin-inline: auto;
}

.masthead {
  display: flex;
  flex-wrap: wrap;
  align-items: center;
  justify-content: space-between;
  gap: 0.5rem 1.5rem;
  margin-bottom: 0.75rem;

  h1 { font-size: 1.9rem; font-style: italic; font-weight: 400; line-height: 1.1; }
  hgroup p { margin: 0; color: var(--desk-muted); }
}

.desk {
  display: grid;
  grid-template:
    "request stage hand" auto
    "report  stage hand" 1fr
    / minmax(0, 19fr) var(--sheet) minmax(0, 22fr);
  align-items: start;
  gap: 0 1.25rem;
}

.stage { grid-area: stage; }

.paper {
  display: grid;
  gap: 0.5rem;
  padding: 0.8rem 1rem 1rem;
  border-radius: 3px;
  background: var(--paper);
  color: var(--black-ink);
  box-shadow: var(--lifted);
  line-height: 1.35;

  h2, h3, p, ol, dl { margin: 0; }
  h2 { font-size: 1.3rem; line-height: 1.2; }
  button:not(.primary, .link, .plain) { border: 1px solid var(--paper-edge); background: #fffdf6; }
}

.request {
  grid-area: request;

  hgroup p { color: var(--pencil); font-size: 0.8rem; letter-spacing: 0.15em; text-transform: uppercase; }
  h2 { font-size: 1.5rem; font-style: italic; font-weight: 400; }
}

.on-desk {
  border: 1px solid #ffffff38;
  outline-color: var(--gold);
  background: #ffffff10;
  color: var(--desk-text);

  &:hover:enabled { background: #ffffff24; }
}

/* A message has a pale box of its own, so it can't take the desk's pale words. */
.toast { color: var(--black-ink); }

@media (width < 68rem) {
  .desk {
    grid-template:
      "request request" auto
      "stage   hand" auto
      "report  hand" 1fr
      / minmax(0, 1fr) 20rem;
  }

  .request { margin-bottom: 0.9rem; }
}

@media (width < 46rem) {
  .page { padding-inline: 0.75rem; }
  .masthead { column-gap: 0.5rem; }
  .masthead h1 { font-size: 1.45rem; }
  .masthead hgroup p { font-size: 0.85rem; }

  /* A miss's report goes below the cards, or a slider would jump as its first move cleared it. */
  .desk { grid-template: "request" "stage" "hand" "report" / minmax(0, 1fr); }
  .desk:has(.matched) { grid-template-areas: "request" "stage" "report" "hand"; }
}
