.card { --gap: 0.7rem }
h2 { display: flex; align-items: center; gap: 0.4rem; font: 600 1rem var(--font-sans) }
ul { margin: 0; padding-inline-start: 1.2rem }
.link { font-size: inherit }
