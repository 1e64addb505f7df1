.felt { display: grid; gap: 0.75rem; text-align: center }
h2 { margin: 0; font: 700 1.8rem var(--font-heading); overflow-wrap: anywhere }
.late { margin: 0 auto; overflow-wrap: anywhere }

.standings {
  display: flex;
  flex-wrap: wrap;
  justify-content: center;
  gap: 0.6rem;
  margin: 0;
  padding: 0;
  list-style: none;
}

li {
  display: grid;
  flex: 0 1 10.25rem;
  grid-template-columns: minmax(0, 1fr);
  gap: 0.25rem;
  align-content: start;
  justify-items: center;
  margin: 0;
  padding: 0.75rem 0.5rem;
  border-radius: 1rem;
  background: var(--felt-shade);
}

strong { max-width: 100% }
.first { box-shadow: 0 0 0 2px var(--gold), 0 0 1.5rem #f4c95d66 }
.place { font: 700 1.2rem var(--font-heading) }
.first .place, .final-chips { color: var(--gold); font-weight: 700 }
.has-no-place { border: 2px dashed #ffffff38; background: none }
.has-no-place .place { color: var(--felt-muted); font-weight: 400 }
.habit, .hands-played { color: var(--felt-muted); font-size: 0.85rem; line-height: 1.25 }

@media (width < 48rem) {
  li { flex-basis: 9rem; --hare-size: 3.5rem }
}
