.lens { container-type: inline-size; text-align: center }
h2 { margin-top: 1rem }
.rule { min-height: 2lh; margin: 0.3rem auto 0; max-width: 32rem }
.lens :global([role=tablist]) {
  display: grid; grid-template-columns: repeat(3, 1fr); gap: 0;
  margin-block: 0.75rem 1.25rem; border: 0; box-shadow: none;
}
.lens :global([role=tab]) {
  display: grid; justify-items: center; justify-content: center; gap: 0.3rem;
  height: auto; margin: 0; padding: 0.55rem 0;
  border: 2px solid transparent; border-radius: 0.8rem; box-shadow: none; font-size: 0.76rem;
}
.lens :global([role=tab][aria-selected=true]) { border-color: var(--tone) }

@container (min-width: 30rem) {
  .lens :global([role=tablist]) { grid-template-columns: repeat(6, 1fr) }
}
