.switch-row { display: grid; flex: 1; gap: 0.4rem 1.5rem; min-width: 0; padding: 0.5rem }
label { font-weight: 600 }
.wording { font-size: 1rem; line-height: 1.45 }
.left-out :is(label, .wording) { color: var(--muted-foreground) }
.outcome { display: grid; align-content: start; gap: 0.2rem }

@media (min-width: 44rem) {
  .switch-row { grid-template: auto auto 1fr / minmax(0, 1fr) 14rem }
  .outcome { grid-area: 1 / 2 / span 3 }
}
