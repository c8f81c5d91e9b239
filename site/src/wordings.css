.reworded { display: grid; gap: 0.25rem; min-width: 0 }
details { margin: 0; padding: 0; border: 0 }
summary { width: fit-content; padding-block: 0.25rem; color: var(--primary-text); font-size: 0.85rem; font-weight: 400 }
