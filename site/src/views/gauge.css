[data-verdict=likely] { --ink: var(--success); --fill: var(--success-mark); --soft: var(--success-soft) }
[data-verdict=undecided] { --ink: var(--warning); --fill: light-dark(#e5ab3f, #d9a441); --soft: var(--warning-soft) }
[data-verdict=unlikely] { --ink: var(--muted-foreground); --fill: var(--input); --soft: var(--secondary) }

.gauge {
  display: flex; flex-wrap: wrap; align-items: end; justify-content: space-between; gap: 0.15rem 0.75rem;
  color: var(--muted-foreground); font-size: 0.82rem;
}
b { color: var(--foreground); font-weight: 600 }
.figure { flex: 1 }
.figure b { display: inline-block }
.before { flex-basis: 100% }
.before b { color: inherit; font-weight: 400 }
.track {
  position: relative; width: 100%; height: 10px; margin: 4px 5px; border-radius: 5px;
  background: linear-gradient(90deg, var(--success-soft) 50%, var(--secondary) 50%);
}
/* The padding rounds off both ends, and leaves a dot for an exact figure. */
.band {
  position: absolute; box-sizing: content-box; height: 100%; margin-left: -5px; padding-inline: 5px;
  border-radius: 5px; background: var(--fill);
}
.open { mask-image: linear-gradient(90deg, #000 55%, #0002) }
.mark { position: absolute; inset: -4px auto -4px calc(50% - 1px); width: 2px; background: var(--foreground) }

.verdict {
  display: inline-flex; flex: none; align-items: center; gap: 0.3rem; padding: 0.15rem 0.6rem;
  border-radius: 1rem; color: var(--ink); background: var(--soft); font-size: 0.82rem; font-weight: 600;
}

@media (prefers-reduced-motion: no-preference) {
  .band { transition: left 0.5s, width 0.5s, background-color 0.5s }
}
