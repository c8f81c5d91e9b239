.letter-sheet { display: grid; gap: 1.1rem; padding: clamp(1.25rem, 8%, 4.5rem) }
.dateline { color: var(--muted-foreground); font-size: 0.75rem; letter-spacing: 0.1em; text-transform: uppercase }
.title { margin: 0 0 0.5rem; padding-bottom: 1.25rem; border-bottom: 3px double var(--border) }

@media print { .letter-sheet { padding: 0; border: 0; box-shadow: none } }
