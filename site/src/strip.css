.strip { display: grid; gap: 0.35rem; min-width: 0 }

h3 {
  margin: 0;
  font: 600 0.72rem var(--font-sans);
  letter-spacing: 0.08em;
  text-transform: uppercase;
  color: var(--faded-ink);
}

h3 small { margin-inline-start: 0.75em; font-size: 1em; font-weight: 400; letter-spacing: 0; text-transform: none }

.pages { display: flex; justify-content: safe center; padding: 3px; overflow-x: auto }
.agrees { --link: var(--calm) }
.differs { --link: var(--rescan) }
.unchecked { --link: var(--faded-ink) }

.folio { display: grid; flex: 0 1 var(--folio-width, 8.5rem); grid-template-rows: 1fr auto; min-width: 6.4rem }
.folio p { margin: 0; overflow-wrap: anywhere }

.paper {
  display: flex;
  flex-direction: column;
  min-height: var(--folio-height, 8.25rem);
  padding: 0.5rem 0.6rem 0.45rem;
  border: 1px solid var(--rule);
  border-radius: 3px;
  background: var(--paper);
  box-shadow: 0 1px 2px rgb(60 40 10 / 0.18);
  font: 1.02rem / 1.5 var(--font-script);
}

.subject .paper { outline: 2px solid var(--tone) }

/* The ruled lines stand for the rest of the page's text. */
.lines {
  flex: 1;
  min-height: 0.8rem;
  margin-block: 0.2rem;
  background: repeating-linear-gradient(transparent 0 5px, var(--faded-ink) 5px 7px, transparent 7px 12px);
  opacity: 0.16;
}

/* Scribes wrote the catchword at a slant, in the corner where the last line ends. */
.catchword { min-height: 1.5em; text-align: end }
.catchword .word { display: inline-block; rotate: -7deg }
.word.agrees, .word.differs { color: var(--link) }

/* An underline would hide the dots below the letters. */
.word.differs { padding-inline: 0.15em; border-radius: 3px; background: var(--sheet); box-shadow: 0 0 0 1px var(--link) }

.name { display: flex; align-items: center; justify-content: center; gap: 0.4em; padding: 0.25rem 0 0; font-size: 0.8rem; overflow-wrap: anywhere }
.name small { font: italic 1em var(--font-heading); color: var(--faded-ink) }
.name .pencil { font-style: normal; white-space: nowrap; color: var(--ink) }
.name :global(svg) { flex: none; width: 0.85em; height: 0.85em; opacity: 0.45 }
.name:hover { color: var(--rearrange) }

.joint, .jump, .end { flex: none; align-self: center; margin: 0 0.45rem 1.4rem }
.jump, .end { color: var(--faded-ink) }
.end { font: italic 0.85rem var(--font-heading) }

.joint {
  z-index: 1;
  display: grid;
  place-items: center;
  width: 1.25rem;
  height: 1.25rem;
  border: 1.5px solid var(--link);
  border-radius: 50%;
  background: var(--sheet);
  color: var(--link);
  font-size: 0.7rem;
}

.joint.differs { background: var(--link); color: var(--sheet) }

/* The two sides of a leaf touch, so that they read as one thing. */
.joint.within { margin-inline: -0.625rem }
