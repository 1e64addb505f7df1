.seat-list {
  display: grid;
  grid-template-columns: repeat(6, minmax(0, 1fr));
  gap: 0.75rem;
  margin: 0;
  padding: 0;
  list-style: none;
}

.seat-list li {
  position: relative;
  display: grid;
  grid-template-columns: minmax(0, 1fr);
  place-items: center;
  align-content: start;
  min-height: 11rem;
  margin: 0;
  padding: 0.75rem 0.5rem;
  border-radius: 1rem;
  background: var(--felt-shade);
  text-align: center;
}

.seat-list .vacant { align-content: center; gap: 0.5rem; border: 2px dashed #ffffff38; background: none; color: var(--felt-muted) }
.vacant button, .hand-over { height: auto; max-width: 100%; white-space: normal }
.seat-list strong { max-width: 100% }
.seat-list small { color: var(--felt-muted) }
.seat-list :is(.badge, .hand-over) { margin-top: 0.35rem }
.seat-list .icon { position: absolute; inset: 0.25rem 0.25rem auto auto }

@media (width < 48rem) {
  .seat-list { grid-template-columns: repeat(3, minmax(0, 1fr)); gap: 0.5rem; --hare-size: 3.5rem }
  .seat-list li { min-height: 8.5rem; padding-inline: 0.25rem }
}
