.marks { display: flex; flex-wrap: wrap; gap: 0.4rem }
button { border: 1px solid var(--border); border-radius: 999px; background: none; color: var(--muted-foreground); font-size: 0.875rem; box-shadow: none }
button:hover { background: var(--secondary) }
button[aria-pressed="true"] { border-color: currentColor; background: var(--secondary); color: var(--foreground) }
.essential[aria-pressed="true"] { background: var(--selected); color: var(--primary-text) }
.essential[aria-pressed="true"] :global(svg) { fill: currentColor }
.unacceptable[aria-pressed="true"] { background: var(--destructive-soft); color: var(--destructive) }

@media (max-width: 30rem) {
  .marks { width: 100% }
  button { flex: 1; flex-direction: column; gap: 0.1rem; height: auto; padding: 0.45rem 0.25rem; border-radius: var(--radius); font-size: 0.8rem }
}
