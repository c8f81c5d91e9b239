h3 { margin-bottom: 0.4rem; font: 600 0.85rem var(--font-sans) }
ul { display: flex; flex-wrap: wrap; gap: 0.25rem; max-height: 11rem; margin: 0; padding: 0; overflow-y: auto; list-style: none }
li { margin: 0; padding: 0.1rem 0.55rem; border-radius: 1rem; font-size: 0.8rem }
.signers li { background: var(--selected); color: var(--primary-text) }
.holdouts li { background: var(--secondary); color: var(--muted-foreground) }
.unanswered { font-size: 0.85rem }
.row { justify-content: space-between }
hgroup { flex: 1 1 20rem }

/* On a phone the tally scrolls away, so this stays above the switches. */
.running-count {
  position: sticky;
  top: 3.75rem;
  z-index: 1;
  padding: 0.4rem;
  border-radius: 1rem;
  background: var(--foreground);
  color: var(--background);
  font-weight: 600;
  text-align: center;
}
