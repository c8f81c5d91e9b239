.advice { --gap: 0.6rem }
h2 { display: flex; align-items: center; gap: 0.4rem; font: 600 1rem var(--font-sans); color: var(--primary-text) }
ul { margin: 0; padding-inline-start: 1.2rem }
