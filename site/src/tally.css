.tally { display: grid; gap: 0.75rem }
.tally p { color: var(--muted-foreground) }
.tally strong { display: block; font: 600 2.6rem/1.1 var(--font-letter); color: var(--foreground) }
.dots { display: flex; flex-wrap: wrap; gap: 0.3rem }
.dots i { width: 0.9rem; height: 0.9rem; border: 1.5px solid var(--input); border-radius: 50%; transition: background 0.3s }
.dots .filled { border-color: var(--primary-text); background: var(--primary-text) }

.swing { display: grid; grid-template-columns: 2.25rem 1fr 1fr 2.25rem; align-items: center; text-align: center }
.swing span { font-variant-numeric: tabular-nums; font-weight: 700; white-space: nowrap }
.swing span:not(.danger, .success) { color: var(--muted-foreground); font-weight: 400 }
.swing div { display: flex; height: 0.6rem; background: var(--secondary) }
.swing div:first-of-type { justify-content: end; margin-inline-end: 2px }
.swing i { transition: width 0.3s }
.loss { background: var(--destructive) }
.gain { background: var(--success-mark) }

.movers { display: grid; gap: 0.25rem; font-size: 0.85rem }
.movers p { max-height: 6rem; overflow-y: auto }
