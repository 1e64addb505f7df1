@import "stet/look";

@palette { color: #1f6b4f; gray: warm }

:root {
  --font-heading: "Iowan Old Style", "Palatino Linotype", Palatino, Georgia, serif;
  --radius: 0.7rem;
  --gold: #f4c95d;
  --felt-shade: #00000030;
  --felt-muted: #c4ddd0;
}

.brand { font-family: var(--font-heading); font-size: 1.15rem; line-height: 1.1; white-space: normal }
.bar-buttons { flex: none; flex-wrap: nowrap; gap: 0.25rem }
.rules-sheet { width: min(38rem, 100vw); max-width: none }
.rules-sheet > .row { margin-bottom: 1rem }
.rules-sheet h1 { margin: 0 }
.centered { text-align: center; overflow-wrap: anywhere }
.centered > * { align-self: center; justify-self: center }
.centered .row { justify-content: center }
h1, dialog h2 { overflow-wrap: anywhere }

/* The card table's cloth is the same in light and dark. */
.felt {
  --primary: var(--gold);
  --primary-foreground: #2b2105;
  padding: 1.25rem;
  border: 0.4rem solid #5b3a24;
  border-radius: 1.5rem;
  background: radial-gradient(ellipse at 50% 35%, #23704f, #124532);
  box-shadow: inset 0 0 1.5rem #00000059;
  color: #fffaf0;
}

@media (width < 48rem) {
  .brand { font-size: 1rem }
  .felt { padding: 0.6rem; border-width: 0.25rem; border-radius: 1.1rem }
}

@media (width < 22.5rem) {
  .shell > header { column-gap: 0.25rem; padding-inline: 0.5rem }
}

.sign-in { width: 100%; max-width: 24rem; margin-inline: auto }
.signed-out { visibility: hidden }
.sign-in-again { width: 26rem; border: 0; background: none; box-shadow: none }
.sign-in-again[open] { display: grid; gap: 1rem }
.sign-in-again > .row { order: -1 }
.sign-in-again::backdrop { background: var(--background) }
fieldset[name=code] { display: contents }

@keyframes turn-over {
  from { rotate: y 90deg }
}
