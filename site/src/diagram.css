.diagram { display: grid; justify-items: center; gap: 0.25rem; margin: 0 }
.diagram svg { width: 100%; overflow: visible; direction: ltr }
figcaption { font: italic 0.85rem var(--font-heading); color: var(--faded-ink) }

.leaf { --line: var(--tone); fill: none }
.leaf.tone-none { --line: light-dark(#9b8565, #8d7c62) }
.leaf.unused { opacity: 0.35 }
.leaf path { stroke: var(--line); stroke-width: var(--leaf-width, 3.5px); stroke-linecap: round }
.leaf.missing path, .leaf.unused path { stroke-dasharray: 0.1 calc(2.2 * var(--leaf-width, 3.5px)) }
.leaf.one_side path { stroke-dasharray: calc(3 * var(--leaf-width, 3.5px)) calc(2 * var(--leaf-width, 3.5px)) }
.diagram .leaf.current { --leaf-width: 5px }
.thread { stroke: var(--rescan); stroke-width: 1.5; stroke-linecap: round; opacity: 0.7 }

circle { fill: var(--sheet); stroke: var(--line); stroke-width: 1.5 }
text { text-anchor: middle; font-variant-numeric: tabular-nums }
.scan { font-size: 11.5px; fill: var(--faded-ink) }
.pencil { font: 14px var(--font-heading); fill: var(--ink) }
.number { font-size: 12.5px; fill: var(--ink) }
.current circle { fill: var(--line) }
.current .number { fill: var(--sheet); font-weight: 700 }
.current .scan { fill: var(--line); font-weight: 700 }
