.cards { --width: var(--card-width, 1.5rem); display: inline-flex; gap: calc(var(--width) / 12) }

.face, .back {
  display: grid;
  place-items: center;
  width: var(--width);
  height: calc(var(--width) * 1.36);
  border-radius: calc(var(--width) / 7);
  box-shadow: 0 0 0 1px #0000002e, 0 1px 3px #00000040;
}

.face {
  background: #fffdf7;
  color: #26201f;
  font: 700 calc(var(--width) * 0.6) / 1 var(--font-heading);
  font-variant-numeric: lining-nums;
  animation: var(--card-entrance, none) 0.35s ease-out;
}

.odd { color: #b3302a }

.back {
  border: calc(var(--width) / 14) solid #fffdf7;
  background: repeating-linear-gradient(45deg, #b8403a 0 4px, #982f2a 4px 8px);
}
