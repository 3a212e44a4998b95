.queue { position: sticky; top: 0.5rem; max-height: max(20rem, 100dvh - 10rem); overflow-y: auto; outline: none }

h2 {
  margin: 0.25rem 0 0.4rem;
  font: 600 0.72rem var(--font-sans);
  letter-spacing: 0.08em;
  text-transform: uppercase;
  color: var(--faded-ink);
}

ol { display: grid; gap: 2px; margin: 0 0 1rem; padding: 0; list-style: none }

.entry {
  position: relative;
  display: grid;
  justify-items: start;
  justify-content: stretch;
  gap: 0;
  width: 100%;
  padding: 0.45rem 0.6rem 0.45rem 1.9rem;
  border: 1px solid transparent;
  border-radius: var(--radius);
  text-align: start;
  overflow-wrap: anywhere;
  outline-offset: -2px;
}

/* The ring is filled in once the case has been judged. */
.entry::before {
  content: "";
  position: absolute;
  inset: 0.8rem auto auto 0.7rem;
  width: 0.7rem;
  height: 0.7rem;
  border: 2px solid var(--tone);
  border-radius: 50%;
}

.entry strong { font-weight: 600 }
.entry small, .entry q { font-size: 0.8rem; color: var(--faded-ink) }
button.entry:hover { background: var(--sheet) }
.entry[aria-current="true"] { border-color: var(--tone); background: var(--sheet) }

.judged .entry { padding-inline-end: 2.4rem }
.judged .entry::before { background: var(--tone) }
.judged :global(button) { position: absolute; inset: 0.5rem 0.25rem auto auto }

/* On a narrow screen the queue is a row above the case, and the judgments go below it. */
@media (width < 56rem) {
  .queue { display: contents }
  .cases { display: flex; margin: 0; overflow-x: auto }
  .cases li { flex: none; max-width: 80vw }
  h2:has(+ .judged), .judged { order: 1 }
}
