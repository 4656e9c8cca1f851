.welcome { display: grid; gap: 2rem 3.5rem; align-items: center; min-height: 100% }
.pitch { display: grid; gap: 1.6rem }
.pitch > * { margin: 0 }
h1 { font-size: clamp(2.1rem, 4.4vw, 3.5rem); line-height: 1.1 }
h1 em { color: var(--primary-text) }
.lead { font-size: 1.15rem }
ul { display: grid; gap: 0.7rem; padding: 0; list-style: none; color: var(--muted-foreground) }
li { margin: 0 }
li b { display: block; color: var(--foreground) }

@media (min-width: 60rem) {
  .welcome { grid-template-columns: 5fr 6fr }
}
