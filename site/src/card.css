.verdict {
  --tone: var(--calm);
  width: min(31rem, 100vw - 1.5rem);
  max-width: none;
  max-height: calc(100dvh - 0.5rem);
  padding: 0;
  overflow: hidden auto;
  border: 1px solid color-mix(in srgb, var(--tone) 40%, transparent);
  border-radius: 1rem;
  outline: none;
  color: var(--words);
  background: radial-gradient(120% 9rem at 50% 0, color-mix(in srgb, var(--tone) 18%, transparent), transparent) #140f32;
  box-shadow: 0 0 3rem color-mix(in srgb, var(--tone) 16%, transparent);
  font-variant-numeric: tabular-nums;
  user-select: none;
}
.verdict::backdrop { background: rgb(var(--night-rgb) / 0.45); backdrop-filter: none; }
.short_of_quota, .too_many_wrecks { --tone: var(--alarm); }
.valet_of_the_month { --tone: var(--gold); }

/* If there's too little room, it's the reviews that scroll. */
.sheet { display: grid; grid-template-rows: auto 1fr auto auto; gap: 0.9rem; max-height: calc(100dvh - 1rem); padding: 1.25rem; }
hgroup, p, h2, ol, li, dl, dt, dd { margin: 0; }

hgroup { display: grid; justify-items: center; gap: 0.15rem; text-align: center; }
.emblem { color: var(--tone); font-size: 2rem; line-height: 1; }
.emblem :global(svg) { width: 1em; height: 1em; }
.when { color: var(--dim-words); font-size: 0.75rem; }
h2 { color: var(--tone); font-size: 1.6rem; line-height: 1.2; }
.reason { color: inherit; font-size: 0.9rem; }
.new-best { margin-top: 0.3rem; padding: 0.05rem 0.8rem; border-radius: 1rem; color: var(--on-bright); background: var(--gold); font-size: 0.85rem; font-weight: 700; }

ol { padding: 0; overflow-y: auto; list-style: none; font-size: 0.85rem; line-height: 1.3; }
li { display: flex; align-items: baseline; gap: 0.7rem; padding: 0.35rem 0; }
li + li { border-top: 1px solid rgb(var(--line-rgb) / 0.12); }
.earned { flex: none; color: var(--gold); font-size: 1rem; line-height: 1; }
.earned.none { color: #8d83b8; }

dl { display: grid; grid-template-columns: repeat(3, 1fr); gap: 0.4rem; text-align: center; }
dl div { padding: 0.4rem 0; border-radius: 0.6rem; background: rgb(255 255 255 / 0.06); }
dt { color: var(--dim-words); font-size: 0.75rem; font-weight: 400; }
dd { font-size: 1.15rem; font-weight: 700; white-space: nowrap; }
.total dd { color: var(--gold); }
.short_of_quota .quota dd, .too_many_wrecks .wrecks dd { color: var(--tone); }

.choices { display: grid; grid-template-columns: 1fr 1fr; gap: 0.5rem; }
button { min-height: 2.75rem; background: rgb(255 255 255 / 0.08); font-weight: 600; white-space: nowrap; }
.first { color: var(--on-bright); background: var(--tone); }
button:hover { filter: brightness(1.15); }

/* The valet of the month gets a shining trophy, and confetti in the soils' colors. */
.valet_of_the_month .emblem { filter: drop-shadow(0 0 0.6rem var(--tone)); }
.confetti { position: fixed; inset: 0; overflow: hidden; pointer-events: none; }
.confetti span { position: absolute; top: -1rem; width: 0.45rem; height: 0.7rem; border-radius: 2px; background: var(--gold); }
.confetti span:nth-child(4n) { background: var(--rust); }
.confetti span:nth-child(4n + 1) { background: var(--ice); }
.confetti span:nth-child(6n + 2) { background: var(--clay); }
.confetti span:nth-child(3n) { --drift: -4rem; }

@media (prefers-reduced-motion: no-preference) {
  .confetti span { animation: flutter 3s linear; }
  .valet_of_the_month .emblem { animation: cheer 0.6s ease-in-out 6 alternate; }
}

@keyframes flutter {
  to { transform: translate(var(--drift, 3rem), calc(100vh + 2rem)) rotate3d(1, 2, 1, 3turn); }
}

@keyframes cheer {
  to { transform: scale(1.3) rotate(-8deg); }
}

@media (max-width: 370px), (max-height: 660px) {
  .sheet { gap: 0.55rem; padding: 0.8rem; }
  .emblem { font-size: 1.5rem; }
  h2 { font-size: 1.3rem; }
  ol { font-size: 0.78rem; line-height: 1.25; }
  li { gap: 0.5rem; padding: 0.25rem 0; }
  dd { font-size: 1rem; }
}

/* A phone that's held sideways has the reviews beside the rest. */
@media (max-height: 560px) and (min-width: 540px) {
  .verdict { width: min(46rem, 100vw - 1.5rem); }
  .sheet { grid-template: 1fr auto auto / 13.5rem 1fr; column-gap: 1.1rem; }
  hgroup { align-self: center; }
  ol { grid-area: 1 / 2 / 4; display: grid; align-content: safe center; }
}
