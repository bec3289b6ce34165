.report { grid-area: report; }
.paper { margin-top: 0.75rem; }

.scores { display: grid; gap: 0.45rem; }
h3 { color: var(--stray); font-size: 1.25rem; }
h3.match { color: #1d7a4d; }
h4 { margin: 0 0 0.15rem; color: var(--pencil); font-size: 0.9rem; font-weight: 400; }

.score {
  --bar: var(--black-ink);
  display: flex;
  justify-content: space-between;
  padding-bottom: 0.4rem;
  background: linear-gradient(to right, var(--bar) var(--score), var(--paper-edge) 0) bottom / 100% 4px no-repeat;
}

.passed { --bar: #1d7a4d; }
.key, .aside { color: var(--pencil); font-size: 0.9rem; }
.key b { color: var(--stray); }
.key mark { padding: 0 0.2em; background: #f8dc73; color: var(--black-ink); white-space: nowrap; }

.suspects, .inspection { padding-top: 0.5rem; border-top: 1px solid var(--paper-edge); }

.suspect {
  display: flex;
  align-items: center;
  justify-content: space-between;
  width: 100%;
  min-height: 0;
  padding: 0.2rem 0.35rem;
  border-radius: 4px;
}

.suspect:hover { background: #0000000d; }
.suspect[aria-pressed="true"] { background: #d0211c1f; }

.letter {
  display: inline-grid;
  place-items: center;
  width: 1.45rem;
  height: 1.45rem;
  border-radius: 50%;
  color: white;
  font-size: 0.9rem;
  font-weight: 700;
}

.inspection { display: flex; flex-wrap: wrap; align-items: center; justify-content: space-between; gap: 0.3rem; }
.subject, .aside { flex-basis: 100%; }
.trail { display: flex; padding: 0; list-style: none; }
.trail li { margin: 0; }
.trail li + li::before { content: "→"; margin-inline: 0.2rem; color: var(--pencil); }
