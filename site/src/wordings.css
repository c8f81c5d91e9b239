.reworded { display: grid; gap: 0.25rem; min-width: 0 }
details { margin: 0; padding: 0; border: 0 }
summary { width: fit-content; padding-block: 0.25rem; color: var(--primary-text); font-size: 0.85rem; font-weight: 400 }
del { background: var(--destructive-soft); color: var(--destructive) }
ins { background: color-mix(in srgb, var(--success-mark) 18%, transparent); color: var(--foreground); text-underline-offset: 0.2em }
del + ins { margin-inline-start: 0.15em }
