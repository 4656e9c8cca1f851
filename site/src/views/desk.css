.steps { display: grid; grid-auto-flow: column; grid-auto-columns: 1fr; gap: 0.4rem; margin-bottom: 1.25rem }
.steps button {
  padding: 0.5rem 0; border: 0; border-top: 5px solid var(--primary-text); border-radius: 0;
  color: var(--muted-foreground); font-size: 0.9rem; text-align: start;
}
.steps [aria-current=step] { color: var(--foreground); font-weight: 700 }
.steps [aria-current=step] ~ button { border-color: var(--border) }

@media print {
  .steps { display: none }
}
