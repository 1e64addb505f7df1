.notebook { display: grid; grid-template-columns: minmax(0, 1fr); gap: 0.5rem; --hare-size: 1.7rem }
h2 { margin: 0; font: 700 1.15rem var(--font-heading) }

.notebook :global([role=tablist]) { gap: 0 }

.notebook :global([role=tab]) {
  display: grid;
  flex: 1;
  grid-template-columns: minmax(0, 1fr);
  gap: 0;
  justify-items: center;
  min-width: 0;
  height: auto;
  padding: 0.25rem 0.15rem;
}

.tab-name { max-width: 100%; font-size: 0.8rem }

/* Otherwise the number on a long name is closer to the next tab's name than to its own. */
.tab-name :global(.end-number) { padding-inline-end: 0.5rem }

.stare-count { margin: 0 0 0.5rem; font-size: 0.85rem; font-weight: 600 }
.hint { min-height: 2.5em; margin: 0 0 0.4rem; color: var(--muted-foreground); font-size: 0.85rem; line-height: 1.25 }

.suspects {
  display: grid;
  grid-template-columns: repeat(auto-fill, minmax(9.5rem, 1fr));
  gap: 0.3rem;
  margin: 0;
  padding: 0;
  list-style: none;
}

.suspects li { display: flex; align-items: center; margin: 0; border: 1px solid var(--border); border-radius: 0.5rem }
.suspects li:has([aria-pressed=true]) { border-color: #8a6a10; background: #f4c95d55 }
.theory { flex: 1; padding: 0.35rem 0.6rem; background: none; text-align: start }
.crossed .theory { color: var(--muted-foreground); text-decoration: line-through 2px #b8403a }
