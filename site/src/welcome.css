.welcome {
  display: grid;
  gap: 1.5rem 2.5rem;
  align-content: center;
  align-items: center;
  max-width: 66rem;
  min-height: 100dvh;
  margin-inline: auto;
  padding: 1rem;
}

.felt { padding: clamp(1.25rem, 5vw, 3.5rem) 1.25rem }
.hares { display: flex; gap: 0.5rem; --hare-size: clamp(4rem, 12vw, 8rem) }
.name { margin: 0; font: 700 clamp(1.9rem, 5vw, 3rem) / 1.1 var(--font-heading) }
.pitch { max-width: 26rem; margin: 0; color: var(--felt-muted); font-size: 1.1rem }

@media (width >= 56rem) {
  .welcome { grid-template-columns: minmax(0, 1fr) 23rem }
}
