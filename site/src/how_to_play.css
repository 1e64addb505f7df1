.rules { display: grid; gap: 1.1rem }
.rule { display: flex; gap: 1rem; align-items: start }
.portrait { display: flex; padding: 0.5rem; border-radius: 1rem; background: #1b5c41; --hare-size: 3.25rem }
h2 { margin: 0 0 0.2rem; font: 700 1.15rem var(--font-heading) }
p { margin: 0 }

.habits {
  display: grid;
  grid-template-columns: repeat(auto-fill, minmax(16rem, 1fr));
  gap: 0.6rem;
  margin: 0;
  padding: 0;
  list-style: none;
}

.habits li { display: flex; gap: 0.7rem; align-items: center; margin: 0; line-height: 1.25 }
small { display: block; color: var(--muted-foreground) }
