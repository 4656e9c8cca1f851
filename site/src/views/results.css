h1, h2, h3, p { margin: 0 }
h1 { margin-bottom: 0.4rem; font-size: clamp(1.7rem, 4vw, 2.5rem) }
h1 em { color: var(--primary-text) }
h3 { font: 700 1.2rem/1.2 var(--font-heading) }

.results { max-width: 62rem; margin: 2rem auto }
.summary { display: flex; flex-wrap: wrap; align-items: center; justify-content: space-between; gap: 1rem }
.group-title { display: flex; flex-wrap: wrap; align-items: baseline; gap: 0 0.75rem; margin-top: 2rem; break-after: avoid }
.unasked { margin-top: 1rem; font-size: 0.9rem }

article { display: grid; gap: 1rem 2.5rem; align-items: center; margin-top: 0.75rem; padding-block: 1.1rem; break-inside: avoid }
article header { display: flex; align-items: center; gap: 0.75rem }
.about { display: grid; gap: 0.65rem }
.link { justify-self: start; font-size: 0.9rem }
.members { overflow-wrap: anywhere }
.missing {
  display: flex; flex-wrap: wrap; align-items: center; gap: 0.5rem 1rem; padding: 0.6rem 0.8rem;
  border-radius: 0.6rem; background: var(--warning-soft); font-size: 0.9rem;
}
.missing p { flex: 1 1 12rem }
.missing button { border: 1px solid var(--warning); background: var(--card) }

@media print, (min-width: 46rem) {
  article { grid-template-columns: minmax(0, 3fr) minmax(0, 2fr) }
}
