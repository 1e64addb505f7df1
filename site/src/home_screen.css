.table-list {
  display: grid;
  grid-template-columns: repeat(auto-fill, minmax(min(18rem, 100%), 1fr));
  gap: 1rem;
  margin-bottom: 1rem;
  padding: 0;
  list-style: none;
}

.table-list li { display: grid; margin: 0 }
.table-list a { display: grid; gap: 0.35rem; align-content: start; text-decoration: none }
.table-list a:hover { filter: brightness(1.1) }
.table-list h2 { margin: 0; font: 700 1.35rem / 1.2 var(--font-heading); overflow-wrap: anywhere }
.table-list p { margin: 0; color: var(--felt-muted); overflow-wrap: anywhere }
.hares { display: flex; --hare-size: 2.4rem }
.table-status { justify-self: start; padding: 0.1rem 0.7rem; border-radius: 1rem; background: var(--felt-shade) }
.my-turn { background: var(--gold); color: #2b2105; font-weight: 700 }
