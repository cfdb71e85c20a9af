/* Presses pass through the panels to the picture. */
.top, footer {
  position: fixed;
  color: var(--words);
  font-size: 0.85rem;
  font-variant-numeric: tabular-nums;
  text-shadow: 0 1px 4px var(--night);
  pointer-events: none;
  user-select: none;
}

.top { inset: 1rem 1.25rem auto; display: flex; flex-wrap: wrap; justify-content: space-between; align-items: start; gap: 0.8rem; }
header { display: grid; grid-template: "title score actions" "hint hint hint" / 1fr auto auto; align-items: center; gap: 0 1rem; width: 100%; }
h1 { margin: 0; font-size: 1.45rem; letter-spacing: 0.01em; }
.hint { grid-area: hint; margin: 0.15rem 0 0; color: var(--dim-words); }
kbd { margin-right: 0.2rem; color: inherit; background: rgb(255 255 255 / 0.1); }

.score { grid-area: score; justify-self: end; display: flex; align-items: center; gap: 1rem; white-space: nowrap; }
.stars { color: var(--gold); font-size: 1.15rem; font-weight: 700; }
.best { color: var(--gold); }
.actions { grid-area: actions; justify-self: end; display: flex; gap: 0.4rem; }
button { pointer-events: auto; touch-action: none; background: rgb(255 255 255 / 0.08); white-space: nowrap; }
.take-job { color: var(--gold); border-color: rgb(var(--gold-rgb) / 0.5); background: rgb(var(--gold-rgb) / 0.12); }

.ship, .job {
  width: 15.5rem;
  padding: 0.7rem 0.9rem 0.85rem;
  border: 1px solid rgb(var(--line-rgb) / 0.14);
  border-radius: 0.75rem;
  background: rgb(14 11 36 / 0.55);
}
h2 { display: flex; justify-content: space-between; align-items: baseline; margin: 0; font-size: 0.9rem; }
h2 small { color: var(--calm); font-size: 0.75rem; font-weight: 400; }
dl { display: grid; grid-template-columns: 1fr; gap: 0.4rem 1rem; margin: 0.5rem 0 0; }
dt, dd { margin: 0; font-size: 0.78rem; }
dt { color: var(--dim-words); font-weight: 400; }
.gauge { --level: #6fd8ff; display: grid; grid-template-columns: 1fr auto; }
.gauge.over { --level: var(--alarm); }
.bar { grid-column: 1 / -1; height: 4px; border-radius: 2px; background: rgb(255 255 255 / 0.12); }
.bar span { display: block; height: 100%; border-radius: inherit; background: var(--level); }

.job { padding-block: 0.5rem; }
.job dl { display: flex; justify-content: space-between; gap: 0.5rem; margin: 0; text-align: center; }
.job dd { font-size: 0.9rem; font-weight: 600; white-space: nowrap; }
.met dd { color: var(--gold); }
.at-risk dd { color: var(--alarm); }

/* It has the beacon's color, and keeps to the picture's edge in a window that has margins. */
.arrow {
  --margin: calc(max(0px, 50vw - var(--widest-picture) / 2) + 0.4rem);
  position: fixed;
  display: flex;
  translate: 0 -50%;
  color: var(--beacon);
  filter: drop-shadow(0 0 2px var(--night)) drop-shadow(0 0 8px rgb(var(--beacon-rgb) / 0.7));
  pointer-events: none;
}
.arrow.left { left: var(--margin); }
.arrow.right { right: var(--margin); }
.arrow :global(svg) { width: 2.5rem; height: 2.5rem; fill: currentColor; }

footer {
  inset: auto 0 0;
  display: flex;
  flex-wrap: wrap;
  justify-content: space-between;
  align-items: center;
  gap: 0.3rem 1.5rem;
  padding: 1.25rem 1.25rem 0.7rem;
  background: linear-gradient(transparent, rgb(var(--night-rgb) / 0.85) 60%);
}
.ledger, .stress { margin: 0; color: var(--dim-words); }
b { color: white; font-weight: 600; }
.soils { display: flex; align-items: center; gap: 0.35rem; white-space: nowrap; }
.stress { width: 8.4em; }
.soil { padding: 0 0.6em; border: 1px solid var(--soil); border-radius: 1em; color: var(--soil); transition: 0.2s; }
.soil small { color: inherit; }
.soil.yielding { color: var(--on-bright); background: var(--soil); text-shadow: none; }
.soil-dust { --soil: var(--dust); }
.soil-grit { --soil: var(--grit); }
.soil-rust { --soil: var(--rust); }
.soil-ice { --soil: var(--ice); }
.soil-clay { --soil: var(--clay); }

/* A small window has the gauges two abreast. */
@media (max-width: 700px), (max-height: 520px) {
  .top, footer { font-size: 0.75rem; }
  .top { inset: 0.7rem 1rem auto; gap: 0.5rem; }
  h1 { font-size: 1.05rem; white-space: nowrap; }
  .score { gap: 0.6rem; }
  .ship { width: 19rem; padding: 0.5rem 0.7rem 0.65rem; }
  .job { width: 13.5rem; padding: 0.3rem 0.7rem; }
  dl { grid-template-columns: 1fr 1fr; }
  footer { padding-inline: 1rem; }
}

/* In a low window, the hint is just where each of a job's ships waits. So are the buttons, which
   have to be wider than a hauler's 9vw, since a press on a ship isn't theirs. */
@media (max-height: 520px) {
  .top:has(.job) .hint { visibility: hidden; }
  button { min-width: calc(9vw + 2.5rem); }
}

@media (max-width: 620px) {
  header { grid-template: "title title score" "hint actions actions" / 1fr auto auto; gap: 0.2rem 0.5rem; }
  h1 { grid-area: title; }
}

@media (max-width: 560px) {
  .standing { display: none; }
  .ship, .job { width: 100%; }
}

@media (max-width: 370px) {
  button :global(svg) { display: none; }
  h1 { font-size: 0.85rem; }
  .hint { font-size: 0.65rem; }
  .soils { flex-wrap: wrap; }
  .stress { width: 100%; }
}
