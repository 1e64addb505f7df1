.seat {
  --card-width: 2.4rem;
  --hare-size: 4.75rem;
  display: grid;
  grid-template-columns: minmax(0, 1fr);
  gap: 0.45rem;
  align-content: start;
  justify-items: center;
  min-width: 0;
  padding: 0.7rem 0.5rem;
  border-radius: 1rem;
  background: var(--felt-shade);
  text-align: center;
  transition: box-shadow 0.2s;
}

.has-turn { box-shadow: 0 0 0 2px #fffaf0 }
.has-won { box-shadow: 0 0 0 2px var(--gold), 0 0 1.5rem #f4c95d66 }
.has-folded .held :global(.cards) { opacity: 0.72 }

.head, .held { display: grid; gap: 0.3rem; align-content: start; justify-items: center }
.ear { white-space: nowrap; padding: 0 0.55rem; border-radius: 1rem; color: var(--felt-muted); font-size: 0.8rem }
.is-twitching { background: var(--gold); color: #2b2105; font-weight: 700 }

.who { max-width: 100%; line-height: 1.3 }
.who strong { display: block }
.chips, .doing { color: var(--felt-muted); font-size: 0.85rem }
.chips { white-space: nowrap }
.doing { overflow-wrap: anywhere }
.gain { display: inline-block; margin-inline-start: 0.35rem; color: #ffb4a8; font-size: 0.85rem; font-weight: 700 }
.is-up, .has-won .doing { color: var(--gold); font-weight: 700 }

/* This keeps its room while it's empty, so that a stare doesn't move the buttons below. */
.stare { min-height: 1.25rem; max-width: 100%; margin: 0; font-size: 0.8rem; overflow-wrap: anywhere }
.at-me { padding-inline: 0.5rem; border-radius: 0.7rem; background: #b8403a; font-weight: 700 }

/* The rivals share their rows, so that their cards stay level however the words above them wrap. */
.seat:not(.mine) { grid-row: span 4; grid-template-rows: subgrid }

/* A rival's button lies on their cards. */
.seat:not(.mine) > :is(.held, .extra) { grid-area: 3 / 1 }
.seat:not(.mine) > .extra { z-index: 1; display: grid; place-items: center; height: calc(var(--card-width) * 1.36) }

.mine .stare { grid-column: 1 / 3; width: 0; min-width: 100% }
.mine .extra { display: flex; justify-content: center; width: 9.5rem }

.mine {
  --card-width: 3.75rem;
  flex: none;
  grid-template-columns: repeat(3, auto);
  gap: 0.25rem 1rem;
  align-items: center;
  padding-inline: 1rem;
}

@media (prefers-reduced-motion: no-preference) {
  .seat { --card-entrance: turn-over }
}

@media (width < 48rem) {
  .seat { --card-width: 2rem; --hare-size: 3.25rem; padding: 0.5rem 0.25rem }
  .mine { --card-width: 3rem; flex: 1; column-gap: 0.25rem; justify-content: space-around }

  /* Where a sealed guess doesn't fit on one line, it wraps under the cards. */
  .mine { grid-template-columns: auto auto minmax(6.5rem, auto) }
  .mine .extra { width: 10.25rem; max-width: 100% }
  .mine .extra > :global(button) { flex: 0 1 auto; height: auto; white-space: normal }

  /* Four or five rivals share one row, so that your own cards and buttons are in view with their ears. */
  :global(.crowded) .seat { --card-width: min(1.7rem, 7.2vw); --hare-size: 2.9rem; gap: 0.3rem; padding-inline: 0.1rem; border-radius: 0.7rem }
  :global(.crowded) :is(.ear, .chips, .gain, .doing, .stare) { font-size: min(0.68rem, 2.85vw); line-height: 1.35 }
  :global(.crowded) .ear { padding-inline: 0.2rem }
  :global(.crowded) .who strong { font-size: 0.8rem }
  :global(.crowded) .stare { min-height: 2.7em; padding-inline: 0.15rem }
  :global(.crowded) .extra > :global(button) { gap: 0.15rem; padding-inline: 0.25rem; font-size: min(0.72rem, 3.1vw) }
}
