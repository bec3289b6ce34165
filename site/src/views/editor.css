.editor { gap: 0.3rem; padding-block: 0.55rem 0.7rem; border-top: 5px solid var(--ink); }
h2, b { color: var(--ink); }
label, legend { font-size: 1rem; font-weight: 400; }
label { gap: 0.1rem; }

.shape { display: grid; grid-template-columns: 1fr auto; align-items: center; gap: 1.25rem; }
.shape label:has([role="switch"]) { gap: 0.4rem; }

fieldset { display: flex; flex-flow: row wrap; gap: 0.3rem; margin: 0; padding: 0; border: 0; }
legend { margin-bottom: 0.35rem; padding: 0; }

/* The checkbox lies unseen over its chip, so it still takes the clicks and the focus. */
.next { position: relative; display: block; }
.next input { position: absolute; inset: 0; width: 100%; height: 100%; margin: 0; opacity: 0; cursor: pointer; }

.next span {
  display: grid;
  place-items: center;
  width: 2.1rem;
  height: 2.1rem;
  border: 1.5px solid var(--ink);
  border-radius: 50%;
  background: var(--ink);
  color: white;
  font-weight: 700;
}

.next input:not(:checked) + span {
  border-color: var(--stray);
  background: linear-gradient(135deg, #0000 47%, var(--stray) 48% 52%, #0000 53%);
  color: var(--pencil);
}

.next input:focus-visible + span { outline: 2px solid var(--black-ink); outline-offset: 2px; }

footer { display: flex; flex-wrap: wrap; justify-content: space-between; gap: 0.4rem; margin-top: 0.25rem; }
