.habit-dialog { width: 32rem; text-align: start }
.options { display: grid; grid-template-columns: repeat(3, minmax(0, 1fr)); gap: 0.4rem }
.options button { height: auto; min-height: 2.5rem; padding-inline: 0.25rem; white-space: normal }
.options [aria-pressed=true] { background: var(--primary); color: var(--primary-foreground) }
.crossed { color: var(--muted-foreground); text-decoration: line-through 2px #d9615a }
