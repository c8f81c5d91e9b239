.proposal {
  display: grid;
  gap: 0.65rem;
  margin: 0;
  padding: 1.25rem clamp(1rem, 3vw, 2rem) 1.5rem;
  scroll-margin-top: 5rem;
}
.proposal:not(:first-child) { border-top: 1px solid var(--border) }
.proposal.other {
  margin: 0 0 1.25rem clamp(1rem, 3vw, 2rem);
  padding-block: 0.25rem;
  padding-inline-start: clamp(0.6rem, 2vw, 1.25rem);
  border-top: 0;
  border-inline-start: 3px solid var(--border);
}
h3 { font: 600 0.95rem var(--font-sans) }
.forecast { display: grid; grid-template-columns: auto 10rem; align-items: center }

@media (max-width: 40rem) {
  .counts { order: 1; width: 100% }
  .more { margin-inline-start: auto }
  .forecast { grid-template-columns: auto 1fr; width: 100% }
}
