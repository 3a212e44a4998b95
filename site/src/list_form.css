.wide { width: min(48rem, 100vw - 2rem); max-width: none; --code-min-height: 12rem; --code-max-height: 38dvh }
p, ul { margin: 0 }
ul { padding: 0; list-style: none }
footer > :global(:first-child) { margin-inline-end: auto }
