/* It stands on the footer and takes no room there, so nothing moves when it appears. */
.park-it {
  position: absolute;
  bottom: 100%;
  min-height: 3rem;
  padding-inline: 0.8rem;
  border: none;
  border-radius: 0.75rem;
  color: var(--on-bright);
  background: var(--beacon);
  box-shadow: 0 2px 12px rgb(var(--night-rgb) / 0.6);
  font-size: 0.95rem;
  font-weight: 700;
  text-shadow: none;
  white-space: nowrap;
  pointer-events: auto;
  touch-action: none;
}
.park-it:hover { filter: brightness(1.1); }
.left { left: 1rem; }
.right { right: 1rem; }
kbd { border-color: rgb(var(--on-bright-rgb) / 0.35); color: inherit; background: rgb(var(--on-bright-rgb) / 0.1); font-weight: 400; }

@media (max-width: 370px) {
  .park-it :global(svg) { display: none; }
}
