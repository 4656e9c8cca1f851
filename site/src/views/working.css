.working { width: min(52rem, 100vw - 1.5rem); max-width: none }
header { display: flex; align-items: center; gap: 0.75rem }
h2 { flex: 1; margin: 0 }
h3 { margin: 1.4rem 0 0.3rem }
p { margin: 0 0 0.6rem }
.note { margin-top: 0.5rem; font-size: 0.85rem }

.reasons { display: grid; grid-template-columns: repeat(auto-fill, minmax(9.5rem, 1fr)); gap: 0.6rem; margin: 0; padding: 0 }
li { display: flex; align-items: start; gap: 0.4rem; margin: 0; color: var(--muted-foreground); font-size: 0.9rem }
li :global(svg) { flex: none; margin-top: 0.2rem }
.member { color: var(--tone) }
