@import "stet/look";

/* The colors are a scribe's: paper, brown ink, lapis, red lead, ochre and verdigris. */
@palette { color: #24508f; gray: warm }

:root {
  --radius: 6px;
  --font-heading: "Iowan Old Style", "Palatino Linotype", Palatino, Georgia, "DejaVu Serif", serif;
  --font-script: Amiri, "Scheherazade New", "Noto Naskh Arabic", "Geeza Pro", "DejaVu Sans", serif;
  --desk: light-dark(#f5efe3, #191612);
  --sheet: light-dark(#fffdf8, #231f19);
  --paper: light-dark(#f6e9cb, #3b3222);
  --rule: light-dark(#ddd0b6, #453c2e);
  --ink: light-dark(#33261a, #efe4cf);
  --faded-ink: light-dark(#6e5d47, #b5a68c);
  --rescan: light-dark(#b0321c, #f28c74);
  --rearrange: light-dark(#24508f, #8fb5ee);
  --loss: light-dark(#8a5c00, #e0b04f);
  --calm: light-dark(#2c6e55, #7cc7a6);
}

.tone-rescan { --tone: var(--rescan) }
.tone-rearrange { --tone: var(--rearrange) }
.tone-loss { --tone: var(--loss) }
.tone-calm { --tone: var(--calm) }

html, body { background: var(--desk); color: var(--ink) }

.page { max-width: 88rem; margin-inline: auto; padding: 0 clamp(0.75rem, 2vw, 1.75rem) 2rem }

.masthead { display: flex; flex-wrap: wrap; align-items: center; gap: 0.25rem 1rem; padding-block: 0.9rem }
.masthead h1 { margin: 0; font-size: 1.45rem; font-weight: 600 }
.masthead h1::after { content: "؟"; margin-inline-start: 0.15em; color: var(--rescan) }
.shelfmark { flex: 1 1 10rem; margin: 0; color: var(--faded-ink); text-align: left; overflow-wrap: anywhere }
.tools { display: flex; align-items: center; gap: 0.25rem }

.bench { display: grid; grid-template-columns: 16rem minmax(0, 1fr); gap: 1.25rem; align-items: start }

@media (width < 56rem) {
  .bench { grid-template-columns: minmax(0, 1fr) }
  .bench > aside { order: 1 }
}
