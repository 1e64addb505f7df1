.evidence { display: block; margin: 0 }
dt { color: var(--foreground); font-size: 0.85rem; font-weight: 600 }

dd {
  display: flex;
  flex-wrap: wrap;
  gap: 0.2rem 0.35rem;
  align-items: center;
  min-height: 2.5rem;
  margin: 0.1rem 0 0.4rem;
}

.exhibit {
  --card-entrance: none;
  --card-width: 1.4rem;
  display: flex;
  padding: 0.25rem;
  border-radius: 0.45rem;
  background: var(--muted);
}

.fits { background: var(--gold); box-shadow: inset 0 0 0 1px #8a6a10 }
