.wordings { flex: 1; min-width: 0 }
.switch-row { display: grid; gap: 0.4rem 1.5rem; padding: 0.5rem }
.other { margin: 0.5rem 0 0 0.5rem; padding-inline-start: 0.75rem; border-inline-start: 3px solid var(--border) }
label { font-weight: 600 }
.switch-row :global(.wording) { font-size: 1rem; line-height: 1.45 }
.left-out label, .left-out :global(.wording) { color: var(--muted-foreground) }
.outcome { display: grid; align-content: start; gap: 0.2rem }
.awaited { max-height: 6rem; overflow-y: auto; font-size: 0.85rem }

@media (min-width: 44rem) {
  .switch-row { grid-template: auto auto 1fr / minmax(0, 1fr) 14rem }
  .outcome { grid-area: 1 / 2 / span 3 }
}
