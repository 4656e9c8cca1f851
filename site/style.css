@import "stet/look";

@palette { color: #24594f; gray: warm }

:root {
  --font-size: 1rem;
  --radius: 0.6rem;
  --font-heading: "Iowan Old Style", Charter, "Bitstream Charter", Georgia, serif;
  --paper: light-dark(#faf5ea, #171513);
  --plaster: light-dark(#fffaf0, #26221e);
  --wood: light-dark(#b9966b, #94795a);
  --tone: var(--primary-text);
}

/* Anything inside an element that names a program takes that program's color. */
[data-program=pantry] { --tone: light-dark(#467a24, #97cc72) }
[data-program=warmth] { --tone: light-dark(#bf4d1a, #f5a070) }
[data-program=clinic] { --tone: light-dark(#b03468, #f092b9) }
[data-program=roof] { --tone: light-dark(#2f62b3, #8fb4f2) }
[data-program=boost] { --tone: light-dark(#7749b5, #c0a2ee) }
[data-program=fare] { --tone: light-dark(#0b7784, #66c9d4) }

body { background: var(--paper) }
h1 { font-size: clamp(1.5rem, 3vw, 1.95rem); line-height: 1.2; overflow-wrap: anywhere }
h1:focus { outline: none }
h2 { font: 700 1.3rem/1.25 var(--font-heading) }

.page {
  display: grid; grid-template: auto 1fr auto / minmax(0, 1fr); gap: 1.25rem;
  max-width: 78rem; min-height: 100dvh; margin: auto; padding: 1rem clamp(0.75rem, 3vw, 2rem);
}
.page > footer { color: var(--muted-foreground); font-size: 0.85rem; text-align: center }
.masthead { display: flex; flex-wrap: wrap; align-items: center; gap: 0.5rem 1rem; min-height: 2.75rem }
.wordmark {
  display: flex; flex: 1; align-items: center; gap: 0.5rem; margin: 0;
  color: var(--primary-text); font: 700 1.1rem/1.15 var(--font-heading);
}
.wordmark svg { flex: none; width: 1.6rem; height: 1.6rem }

.panel { padding: clamp(1rem, 2.5vw, 1.75rem); border: 1px solid var(--border); border-radius: 1.1rem; background: var(--card) }
.lead { color: var(--muted-foreground) }
.eyebrow { color: var(--muted-foreground); font-size: 0.75rem; font-weight: 600; letter-spacing: 0.06em; text-transform: uppercase }
.emblem {
  display: inline-grid; flex: none; place-items: center; width: 2.25rem; height: 2.25rem;
  border-radius: 30%; color: var(--tone); background: color-mix(in srgb, var(--tone) 14%, transparent);
}
.emblem svg { width: 58%; height: 58%; color: inherit }
.actions button { min-height: 2.9rem; padding-inline: 1.3rem }

/* The interview. */
.desk { display: grid; grid-template-columns: minmax(0, 1fr); gap: 1.5rem; align-items: start }
.interview { display: grid; grid-template-columns: minmax(0, 1fr); gap: 1rem }
.interview > :not(dialog) { margin: 0 }
.rows { display: grid; gap: 0.5rem; margin: 0; padding: 0; list-style: none; outline: none }
.rows > * {
  display: flex; align-items: center; gap: 0.75rem; min-height: 3.4rem; margin: 0; padding: 0.5rem 0.9rem;
  border: 1px solid var(--border); border-radius: 0.8rem;
}
.rows select { width: min(11rem, 48%) }
.who { display: grid; flex: 1; overflow-wrap: anywhere }
.who small { color: var(--muted-foreground); font-weight: 400 }
.add { width: 100%; min-height: 3.2rem; border: 1.5px dashed var(--input); border-radius: 0.8rem; background: none }
.pills { display: flex; flex-flow: row wrap; gap: 0.4rem }
.pills label { margin: 0; padding: 0.45rem 0.75rem; border: 1px solid var(--border); border-radius: 2rem; cursor: pointer }
:is(.pills, .rows) label:has(input:checked) { border-color: var(--primary-text); background: var(--selected) }
.rows .line { align-items: stretch; gap: 0; padding: 0; overflow: hidden }
.line:has(input:checked) { border-color: var(--primary-text) }
.line label { display: flex; flex: 1; align-items: center; gap: 0.75rem; margin: 0; padding: 0.5rem 0.9rem }
.line .not-sure { flex: none; gap: 0.4rem; border-inline-start: 1px solid var(--border); font-size: 0.85rem; font-weight: 400 }
.interview form { max-width: none }
.fields { display: grid; grid-template-columns: repeat(auto-fit, minmax(8rem, 1fr)); gap: 0.75rem }
.fields label, .fields input { min-width: 0; margin: 0 }
.bands { display: grid; grid-template-columns: repeat(auto-fit, minmax(9.5rem, 1fr)); gap: 0.5rem }
.bands button {
  display: grid; gap: 0.1rem; height: auto; padding: 0.7rem 0.25rem;
  border: 1px solid var(--input); border-radius: 0.8rem; background: none;
}
.bands button:hover { border-color: var(--primary-text); background: var(--selected) }
.bands small { color: var(--muted-foreground); font-size: 0.75rem }
.party { display: grid; grid-template-columns: minmax(0, 1fr); gap: 0.3rem }
.party label, .party p { margin: 0 }
.party p { font-size: 0.85rem; overflow-wrap: anywhere }
.conversion { min-height: 1lh }
.why { padding-top: 0.9rem; border-top: 1px solid var(--border); color: var(--muted-foreground); font-size: 0.9rem }

@media (min-width: 60rem) {
  .desk { grid-template-columns: repeat(2, minmax(0, 1fr)) }
}

@media (max-width: 30rem) {
  .masthead { gap: 0.25rem }
  .wordmark { font-size: 0.9rem }
  .actions button { padding-inline: 0.65rem; font-size: 0.94rem }
  .pills label { gap: 0.35rem; padding-inline: 0.55rem; font-size: 0.9rem }
  .rows li:has(select) > :first-child { display: none }
  .rows select { width: 56% }
  .line .not-sure { flex-direction: column; justify-content: center; padding-inline: 0.5rem; font-size: 0.75rem }
}

@media print {
  body { background: none; print-color-adjust: exact }
  .page { display: block; padding: 0 }
  .masthead button, .screen-only { display: none }
}
