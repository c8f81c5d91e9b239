.screens { display: flex; gap: clamp(1rem, 3vw, 1.5rem); overflow-x: auto; border-bottom: 1px solid var(--border) }
.screens a { padding-block: 0.5rem; color: var(--muted-foreground); font-weight: 500; text-decoration: none; white-space: nowrap }
.screens a:hover { color: var(--foreground) }
.screens a[aria-current] { color: var(--foreground); box-shadow: inset 0 -2px var(--primary-text) }
.title { width: fit-content }
