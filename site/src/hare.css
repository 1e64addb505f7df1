.hare { width: var(--hare-size, 5rem); flex: none; overflow: visible }

.fur-0 { --fur: #c98d54 }
.fur-1 { --fur: #a9b1bb }
.fur-2 { --fur: #e6d3ac }
.fur-3 { --fur: #d2703f }
.fur-4 { --fur: #8f7566 }
.fur-5 { --fur: #b7a2c9 }

.fur { fill: var(--fur); stroke: color-mix(in srgb, var(--fur) 65%, black); stroke-width: 1.5 }
.pale { fill: #fffaf0 }
.pink { fill: #eba3a0 }
.ink { fill: #26201f }
.hat { stroke: #ffffff47 }
.band { fill: #b8403a }
.line, .whiskers, .flutter, .question { fill: none; stroke-linecap: round }
.line { stroke: #4a3a34; stroke-width: 1.6 }
.whiskers { stroke: #fffaf0; stroke-width: 1.2 }
.flutter { stroke: var(--gold); stroke-width: 3.5 }
.question { stroke: var(--gold); stroke-width: 4.5 }

/* A twitching ear rests at an angle, so that it can be told from a still one with no motion. */
.twitching { transform-origin: 75px 76px; rotate: 22deg }

@media (prefers-reduced-motion: no-preference) {
  .twitching { animation: twitch 1.5s infinite }
}

@keyframes twitch {
  0%, 16%, 32% { rotate: 22deg }
  8%, 24% { rotate: 4deg }
}
