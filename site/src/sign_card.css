.card { --gap: 0.8rem }
h2 { display: flex; align-items: center; gap: 0.4rem; font-size: 1.3rem }
.signature-line { border-bottom: 1px solid var(--input); font: italic 1.6rem var(--font-letter); color: var(--primary-text) }
.objections { margin: 0; padding: 0; list-style: none }
