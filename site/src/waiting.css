.company { margin: 0.5rem 0 0; color: var(--muted-foreground); text-align: center; overflow-wrap: anywhere }
.company strong { color: var(--foreground) }
