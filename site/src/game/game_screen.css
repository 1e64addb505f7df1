.game {
  display: grid;
  grid-template-columns: minmax(0, 1fr);
  gap: 0.75rem 1.25rem;
  align-content: start;
  align-items: start;
  width: 100%;
  max-width: 74rem;
  margin-inline: auto;
  padding: 0.75rem clamp(0.5rem, 2vw, 1.5rem) 2rem;
}

header { display: flex; grid-column: 1 / -1; gap: 0.25rem 0.75rem; align-items: center; min-height: 2rem }
h1 { margin: 0; overflow: hidden; font-size: 1.4rem; text-overflow: ellipsis; white-space: nowrap }
.badge { margin: 0 auto 0 0 }

.seats-dialog { width: 58rem }
.seats-dialog .row { margin-bottom: 0.75rem }
.seats-dialog h2 { margin: 0 }

/* On a phone, the history reaches a little past its box on each side. */
.hands { grid-column: 1 / -1; padding-inline: 0.25rem }

@media (width >= 70rem) {
  .game { grid-template-columns: minmax(0, 1fr) 23rem }
}
