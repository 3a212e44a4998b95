@import "stet/look";

/* The colors are a scribe's: paper, brown ink, lapis, red lead, ochre and verdigris. */
@palette { color: #24508f; gray: warm }

:root {
  --radius: 6px;
  --font-heading: "Iowan Old Style", "Palatino Linotype", Palatino, Georgia, "DejaVu Serif", serif;
  --font-script: Amiri, "Scheherazade New", "Noto Naskh Arabic", "Geeza Pro", "DejaVu Sans", serif;
  --desk: light-dark(#f5efe3, #191612);
  --sheet: light-dark(#fffdf8, #231f19);
  --background: var(--sheet);
  --secondary: light-dark(#f0e7d5, #332c21);
  --paper: light-dark(#f6e9cb, #3b3222);
  --rule: light-dark(#ddd0b6, #453c2e);
  --ink: light-dark(#33261a, #efe4cf);
  --faded-ink: light-dark(#6e5d47, #b5a68c);
  --rescan: light-dark(#b0321c, #f28c74);
  --rearrange: light-dark(#24508f, #8fb5ee);
  --loss: light-dark(#8a5c00, #e0b04f);
  --calm: light-dark(#2c6e55, #7cc7a6);
}

.tone-rescan { --tone: var(--rescan) }
.tone-rearrange { --tone: var(--rearrange) }
.tone-loss { --tone: var(--loss) }
.tone-calm { --tone: var(--calm) }

html, body { background: var(--desk); color: var(--ink) }

.page { max-width: 88rem; margin-inline: auto; padding: 0 clamp(0.75rem, 2vw, 1.75rem) 2rem }

.masthead { display: flex; flex-wrap: wrap; align-items: center; gap: 0.25rem 1rem; padding-block: 0.9rem }
.masthead h1 { margin: 0; font-size: 1.45rem; font-weight: 600 }
.masthead h1::after { content: "؟"; margin-inline-start: 0.15em; color: var(--rescan) }
.shelfmark { flex: 1 1 10rem; width: auto; min-width: 0; color: var(--faded-ink); text-align: left; text-overflow: ellipsis }
.shelfmark:not(:hover, :focus) { border-color: transparent; background: none; box-shadow: none }
.tools { display: flex; align-items: center; gap: 0.25rem; margin-inline-start: auto }

.contents { display: flex; flex-wrap: wrap; align-items: center; justify-content: space-between; gap: 0.25rem 1.5rem; margin-bottom: 0.75rem }
.contents > [role="tablist"] { flex: none; max-width: 100% }
.contents > [role="group"] { flex: 1 1 16rem }
.contents .badge { margin-inline-start: 0.4em }
[role="tabpanel"] { padding: 0 }

.report, .finished {
  display: grid;
  grid-template-columns: minmax(0, 1fr);
  gap: 0.9rem;
  padding: clamp(0.9rem, 2vw, 1.5rem);
  border: 1px solid var(--rule);
  border-radius: var(--radius);
  background: var(--sheet);
}

:is(.report, .finished) :is(h2, h3) { margin: 0; font-family: var(--font-heading); font-weight: 500 }
:is(.report, .finished) h2 { font-size: 1.5rem }
:is(.report, .finished) p { margin: 0 }
.report > header { display: flex; flex-wrap: wrap; align-items: center; gap: 0.5rem }
.report > header > hgroup { flex: 1 1 18rem }
.report td { white-space: normal; overflow-wrap: anywhere }

/* Arabic words line up on the right, and so do the headings of their two columns. */
@media (width >= 48rem) {
  .right-to-left .words,
  .right-to-left .aside th:is(:nth-child(2), :nth-child(3)),
  .right-to-left :is(.long, .rescans) th:is(:nth-child(3), :nth-child(4)) {
    padding-right: 2.5rem;
    text-align: right;
  }
}

.script { font: 1.1rem / 1.5 var(--font-script) }

.finished { place-items: center; padding-block: 2.5rem; text-align: center }
.finished > svg { width: 3rem; height: 3rem; color: var(--calm) }
.unreadable > svg { color: var(--rescan) }
.unreadable p { max-width: 36rem }
.collation { display: grid; grid-template-columns: repeat(auto-fit, minmax(min(100%, 22rem), 1fr)); gap: 1.5rem 3rem; width: 100%; margin-top: 1.25rem }
.finished .row { justify-content: center }

@media screen {
  .report .long { max-height: max(22rem, 100dvh - 19rem) }
}

@media print {
  html, body { background: none }
  .contents, .tools, .report button, .report input { display: none }
  .report { padding: 0; border: 0 }
}

.welcome { margin: 0 0 0.75rem; color: var(--faded-ink) }
.bench { display: grid; grid-template-columns: 16rem minmax(0, 1fr); gap: 1.25rem; align-items: start }

@media (width < 56rem) {
  .bench { grid-template-columns: minmax(0, 1fr); gap: 0.5rem }
  .welcome { font-size: 0.85rem }
}
