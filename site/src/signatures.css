.signatures { margin-top: 1rem; padding-top: 1.5rem; border-top: 1px solid var(--border) }
h2 { font-size: 1.15rem }
ol { display: grid; grid-template-columns: repeat(auto-fill, minmax(8rem, 1fr)); gap: 1rem; margin: 1rem 0 0; padding: 0 }
li { display: grid; align-content: start; justify-items: start; margin: 0; break-inside: avoid }
span { font: italic 1.3rem/1.2 var(--font-letter); color: var(--primary-text) }
