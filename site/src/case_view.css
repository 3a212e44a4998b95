.case {
  display: grid;
  grid-template-columns: minmax(0, 4fr) minmax(0, 5fr);
  gap: 1rem 2rem;
  padding: clamp(0.9rem, 2vw, 1.5rem);
  border: 1px solid var(--rule);
  border-top: 3px solid var(--tone);
  border-radius: var(--radius);
  background: var(--sheet);
}

.ruling { display: flex; flex-direction: column; gap: 0.6rem }
.ruling > * { margin: 0 }
.eyebrow { font-size: 0.75rem; font-weight: 700; letter-spacing: 0.06em; text-transform: uppercase; color: var(--tone) }
h2 { font: 500 1.5rem / 1.2 var(--font-heading) }
.choices { display: flex; flex-wrap: wrap; gap: 0.5rem; margin-top: 0.25rem }
.diagrams { display: grid; align-content: center; gap: 1rem }

.evidence { display: grid; grid-column: 1 / -1; gap: 0.5rem; padding-top: 1rem; border-top: 1px solid var(--rule) }
.evidence.roomy { --folio-width: 10.5rem; --folio-height: 12.5rem }

/* A thick gathering needs the whole width, or its labels would be too small to read. */
.case:has(.diagrams.thick) { grid-template-columns: minmax(0, 1fr) }

@media (width < 68rem) {
  .case { grid-template-columns: minmax(0, 1fr) }
}
