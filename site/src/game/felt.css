.felt { display: grid; grid-template-columns: minmax(0, 1fr); gap: 0.75rem }
.rivals { display: grid; grid-auto-columns: minmax(0, 10.5rem); grid-auto-flow: column; justify-content: center; column-gap: 0.6rem }
.near-side, .middle { display: flex; justify-content: center }
.middle { align-items: center; gap: 1rem }
.near-side { flex-wrap: wrap; align-items: center; gap: 0.75rem 1.25rem }

.verdict {
  margin: 0;
  padding: 0.4rem 0.9rem;
  border-radius: 0.7rem;
  background: #fffaf0;
  color: #26201f;
  font-weight: 600;
  text-align: center;
  overflow-wrap: anywhere;
}

.pot {
  display: grid;
  flex: none;
  place-content: center;
  width: 4.25rem;
  height: 4.25rem;
  margin: 0;
  border: 5px dashed #fffaf0;
  border-radius: 50%;
  background: #b8403a;
  box-shadow: 0 0 0 2px #b8403a, 0 4px 8px #00000066;
  line-height: 1;
  text-align: center;
}

.pot strong { font-size: 1.5rem }
.pot small { color: inherit; font-size: 0.7rem }
.news { flex: 0 1 19rem; margin: 0; font: 1.25rem / 1.25 var(--font-heading); overflow-wrap: anywhere }

.controls { display: grid; gap: 0.5rem; width: 12rem; outline: none }
.controls > :global(button) { min-height: 2.6rem; font-size: 1rem }
.controls :global(.waiting) { margin: 0; color: var(--felt-muted); text-align: center; overflow-wrap: anywhere }

@media (width < 48rem) {
  .felt { gap: 0.6rem }
  .rivals { grid-auto-columns: minmax(0, 9rem); column-gap: 0.2rem }

  /* However many there are, they can't push the buttons off the screen. */
  .verdict { order: 1; font-size: 0.9rem }

  .middle { padding-inline: 0.5rem }
  .pot { width: 3.6rem; height: 3.6rem; border-width: 4px }
  .pot strong { font-size: 1.25rem }
  .news { font-size: 1.1rem }
  .controls { grid-auto-columns: 1fr; grid-auto-flow: column; align-items: center; width: 100%; min-height: 2.6rem }
}
