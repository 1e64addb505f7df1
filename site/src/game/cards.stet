import ../../../share/habits { Cards }

// Two cards, which are face down if `cards` is none. `--card-width` sets their size.
pub view CardPair(cards: Cards?) {
  if cards is some(shown) {
    <span class="cards" role="img" aria-label="{shown.low} and {shown.high}">
      <Face number={shown.low}/>
      <Face number={shown.high}/>
    </span>
  } else {
    <span class="cards" role="img" aria-label="Two cards, face down">
      <span class="back"></span>
      <span class="back"></span>
    </span>
  }
}

// Odd numbers are red, which makes a pattern easier to spot.
view Face(number: Int) {
  <span class="face" class.odd={number % 2 == 1}>"{number}"</span>
}
