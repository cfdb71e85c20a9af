@import "stet/look";

@palette { color: #8a55cc }

html, body { height: 100%; overflow: hidden; background: #0b0a1c; }

canvas {
  position: fixed;
  inset: 0;
  width: 100%;
  height: 100%;
  /* Any wider, and the picture couldn't hold both the ground and a ship that's high up. */
  max-width: 260vh;
  margin: auto;
  outline: none;
  cursor: crosshair;
  touch-action: none;
}

.no-gpu { position: fixed; inset: 45% 0 auto; text-align: center; }

/* Behind a card, the arriving ship's turn hasn't come, and may never. */
main:has(dialog) :is(.ship, .arrow) { visibility: hidden; }

/* Reviews appear in the sky, clear of the lot and of the panels. */
.toasts { --toasts-inset: 4rem 1.25rem auto auto; }
main:has(.job) .toasts { --toasts-inset: 9.25rem 1.25rem auto auto; }
.toast { background: rgb(24 18 56 / 0.88); border-color: rgb(200 185 255 / 0.2); }

/* Presses pass through a toast to the picture, so it has no use for its ×. */
.toasts, .toasts * { pointer-events: none; }
.toast button { display: none; }

@media (max-height: 520px) {
  main:has(.job) .toasts { --toasts-inset: 8.5rem 1rem auto auto; }
}

@media (max-width: 700px) {
  .toasts { --toasts-inset: 13rem 1rem auto auto; }
}

@media (max-width: 560px) {
  main:has(.job) .toasts { --toasts-inset: 15.5rem 1rem auto auto; }
}
