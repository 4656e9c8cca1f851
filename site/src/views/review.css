.review { margin-top: 2.5rem }
h2, h3, h4 { margin: 0; overflow-wrap: anywhere; break-after: avoid }
h3 { margin: 1.25rem 0 0.5rem }
p { margin: 0.2rem 0 0.75rem; break-after: avoid }
ul { margin: 0; padding-block: 0.5rem }
li { display: grid; gap: 0.5rem 1rem; align-items: center; margin: 0; padding-block: 0.7rem; break-inside: avoid }
li + li { border-top: 1px solid var(--border) }

.answers { display: grid; grid-template-columns: repeat(2, minmax(0, 1fr)); gap: 0.4rem }
.answer {
  display: grid; justify-content: start; padding: 0.4rem 0.7rem; border: 1px solid transparent; border-radius: 0.6rem;
  background: var(--selected); font-weight: 600; text-align: start; overflow-wrap: anywhere;
}
.answer small { color: var(--muted-foreground); font-size: 0.78rem; font-weight: 400 }
.answer.quiet { border-color: var(--border); background: none; font-weight: 400 }
.answer:hover { border-color: var(--primary-text) }
.answer:disabled { border: 1px dashed var(--input); color: var(--muted-foreground); opacity: 1 }

.change { width: min(36rem, 100vw - 1.5rem); max-width: none }
.change header { display: flex; align-items: center; justify-content: space-between }
.change :global(.party), .same-amount { margin-bottom: 0.75rem }
.change .row { margin-top: 1rem }

@media print, (min-width: 46rem) {
  li { grid-template-columns: 6rem 1fr }
  .answers { grid-template-columns: repeat(4, minmax(0, 1fr)) }
}

/* An adult's five incomes fit on one row. */
@media (min-width: 60rem) {
  .answers { grid-template-columns: repeat(5, minmax(0, 1fr)) }
}
