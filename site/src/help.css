.help { width: min(40rem, 100vw - 2rem); max-width: none }
h2 { outline: none }
.terms { display: grid; grid-template-columns: auto 1fr; gap: 0.6rem 1.25rem; padding-bottom: 1rem; border-bottom: 1px solid var(--rule) }
dt { font: italic 1rem / 1.3 var(--font-heading); color: var(--rescan) }
dd { margin: 0 }
footer { display: flex; justify-content: end }

@media (width < 34rem) {
  .terms { grid-template-columns: 1fr; gap: 0.25rem }
}
