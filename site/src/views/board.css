ul, p { margin: 0; padding: 0 }
li { display: grid; grid-template-columns: auto minmax(0, 1fr) auto; gap: 0.2rem 0.75rem; align-items: start; margin: 0; padding-block: 0.7rem }
li + li { border-top: 1px solid var(--border) }
li:last-child { padding-bottom: 0 }
li :global(.emblem) { grid-row: span 2 }
b { margin-right: 0.25rem }
small { display: inline-block; color: var(--muted-foreground); font-size: 0.82rem; overflow-wrap: anywhere }
.test { grid-column: 2 / -1 }
