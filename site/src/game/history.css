.entry { display: flex; gap: 0.5rem; align-items: center; padding-block: 0.2rem; line-height: 1.25; text-align: start }
.result { white-space: nowrap }
.success { font-weight: 700 }
small { display: block; color: var(--muted-foreground) }
.twitched { width: fit-content; padding-inline: 0.4rem; border-radius: 1rem; background: var(--gold); color: #2b2105 }
.named { color: var(--primary-text); font-weight: 700 }
