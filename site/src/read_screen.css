.with-sidebar:first-child { margin-top: 0 }
nav.card { padding-block: 0.5rem }
.history a[aria-current] { color: inherit; font-weight: 700; text-decoration: none }

@media print { .with-sidebar { display: block } }
