.hero {
  display: grid;
  grid-template-columns: repeat(auto-fit, minmax(min(22rem, 100%), 1fr));
  align-items: center;
  gap: 2rem 5rem;
  padding-block: clamp(0.5rem, 4vw, 3rem);
}
.hero .stack { --gap: 1.25rem }
.hero h1 { font-size: clamp(2.2rem, 5vw, 3.4rem); line-height: 1.05; text-wrap: balance }
.hero .stack > p { font-size: 1.125rem }

.hero ol { display: grid; gap: 1.5rem; margin: 0; padding: 0; list-style: none; counter-reset: step }
.hero li { display: grid; grid-template-columns: 2.75rem 1fr; margin: 0; counter-increment: step }
.hero li::before {
  content: counter(step);
  grid-row: span 2;
  font: italic 2.5rem/1 var(--font-letter);
  color: var(--primary-text);
}

.opening {
  display: -webkit-box;
  overflow: hidden;
  font: 1.05rem/1.45 var(--font-letter);
  -webkit-box-orient: vertical;
  -webkit-line-clamp: 3;
}
