.welcome { display: grid; gap: 2rem 3.5rem; align-items: center; min-height: 100% }
.pitch { display: grid; gap: 1.5rem }
h1 { font-size: clamp(2.1rem, 4vw, 3.1rem); line-height: 1.1 }
h1 em { color: var(--primary-text) }
.lead { font-size: 1.15rem }
ul { display: grid; gap: 0.6rem; margin: 0; padding: 0; list-style: none; color: var(--muted-foreground) }
li b { display: block; color: var(--foreground) }

.demonstration { text-align: center }
.demonstration h2 { margin-top: 1rem }
.demonstration p { min-height: 2lh; margin: 0.3rem auto 0; max-width: 32rem }
.demonstration :global([role=tablist]) {
  display: grid; grid-template-columns: repeat(3, 1fr); gap: 0.25rem;
  margin-bottom: 1.25rem; border: 0; box-shadow: none;
}
.demonstration :global([role=tab]) {
  display: grid; justify-items: center; justify-content: center; gap: 0.3rem; height: auto; margin: 0; padding: 0.55rem 0;
  border: 2px solid transparent; border-radius: 0.8rem; box-shadow: none; font-size: 0.8rem;
}
.demonstration :global([role=tab][aria-selected=true]) { border-color: var(--tone) }

@media (min-width: 68rem) {
  .welcome { grid-template-columns: 5fr 6fr }
  .demonstration :global([role=tablist]) { grid-template-columns: repeat(6, 1fr) }
}
