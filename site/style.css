@import "stet/look";

@palette { color: #8a55cc }

/* What the style sheets share. Some browsers' backdrops inherit nothing. */
:root, ::backdrop {
  /* Any wider, and the picture couldn't hold both the ground and a ship that's high up. */
  --widest-picture: 260vh;

  /* These are also used see-through, as in rgb(var(--gold-rgb) / 0.5). */
  --gold-rgb: 255 212 107;
  --beacon-rgb: 124 255 178;
  --night-rgb: 11 10 28;
  --on-bright-rgb: 20 15 46;
  --line-rgb: 200 185 255;

  --gold: rgb(var(--gold-rgb));
  --beacon: rgb(var(--beacon-rgb));
  --night: rgb(var(--night-rgb));
  --on-bright: rgb(var(--on-bright-rgb));
  --words: #ece6ff;
  --dim-words: #bdb2e6;
  --calm: #7fe0ff;
  --alarm: #ff8a4d;

  --dust: #d5cbe8;
  --grit: #f2b65c;
  --rust: #f07562;
  --ice: #4fd2d2;
  --clay: #b388ee;
}

html, body { height: 100%; overflow: hidden; background: var(--night); }

canvas {
  position: fixed;
  inset: 0;
  width: 100%;
  height: 100%;
  max-width: var(--widest-picture);
  margin: auto;
  outline: none;
  cursor: crosshair;
  touch-action: none;
}

.no-gpu { position: fixed; inset: 45% 0 auto; text-align: center; }

/* Behind a card, the arriving ship's turn hasn't come, and may never. */
main:has(dialog) :is(.ship, .arrow) { visibility: hidden; }

/* Reviews appear in the sky, clear of the lot and of the panels. */
.toasts { --toasts-inset: 4rem 1.25rem auto auto; }
main:has(.job) .toasts { --toasts-inset: 9.25rem 1.25rem auto auto; }
.toast { background: rgb(24 18 56 / 0.88); border-color: rgb(var(--line-rgb) / 0.2); }

/* Presses pass through a toast to the picture, so it has no use for its ×. */
.toasts, .toasts * { pointer-events: none; }
.toast button { display: none; }

@media (max-height: 520px) {
  main:has(.job) .toasts { --toasts-inset: 8.5rem 1rem auto auto; }
}

@media (max-width: 700px) {
  .toasts { --toasts-inset: 13rem 1rem auto auto; }
}

@media (max-width: 560px) {
  main:has(.job) .toasts { --toasts-inset: 15.5rem 1rem auto auto; }
}
