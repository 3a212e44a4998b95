.pair { display: grid; grid-template-columns: 3fr 2fr; align-items: end; gap: 0.75rem }
footer { align-items: center }
footer > :first-child { margin: 0 auto 0 0 }
