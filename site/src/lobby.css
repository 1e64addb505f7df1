.places {
  display: grid;
  grid-template-columns: repeat(6, minmax(0, 1fr));
  gap: 0.75rem;
  margin: 0;
  padding: 0;
  list-style: none;
}

.places li {
  position: relative;
  display: grid;
  grid-template-columns: minmax(0, 1fr);
  place-items: center;
  align-content: start;
  min-height: 11rem;
  margin: 0;
  padding: 0.75rem 0.5rem;
  border-radius: 1rem;
  background: var(--felt-shade);
  text-align: center;
}

.places .vacant { align-content: center; gap: 0.5rem; border: 2px dashed #ffffff38; background: none; color: var(--felt-muted) }
.vacant button, .hand-over { height: auto; max-width: 100%; white-space: normal }
.places strong { max-width: 100% }
.places small { color: var(--felt-muted) }
.places :is(.badge, .hand-over) { margin-top: 0.35rem }
.places .icon { position: absolute; inset: 0.25rem 0.25rem auto auto }
.invite-code { font: 600 1.5rem ui-monospace, monospace; letter-spacing: 0.08em; user-select: all }

@media (width < 48rem) {
  .places { grid-template-columns: repeat(3, minmax(0, 1fr)); gap: 0.5rem; --hare-size: 3.5rem }
  .places li { min-height: 8.5rem; padding-inline: 0.25rem }
}
