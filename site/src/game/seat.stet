// One player's seat at the table during a game.
import ../../../share/sight { SeenHolding, Sight }
import ../hare { Ears, Hare }
import ../player_name { PlayerName }
import ./cards { CardPair }
import ./stares
import ./words

// `children` is for any button that goes with this player.
pub view Seat(sight: Sight, seat: Int, children: view()) {
  live player = sight.seats[seat]
  live holding = sight.hand.holdings[seat]
  live ears = match @holding.twitches {
    some(true) => Ears.twitching
    some(false) => Ears.still
    none => Ears.hidden
  }

  <article
    class="seat"
    class.mine={seat == sight.me}
    class.has-turn={sight.hand.turn == seat}
    class.has-folded={@holding.choice == some(:fold)}
    class.has-won={@holding.winnings > 0}
    aria-label={words.name(sight, seat)}
  >
    <div class="head">
      <Hare seat={seat} ears={@ears}/>
      <span class="ear" class.is-twitching={@ears is :twitching}>{ear_label(@ears)}</span>
    </div>
    <div class="who">
      <strong><PlayerName name={words.name(sight, seat)}/></strong>
      <span class="chips">{words.chips(@player.chips)}</span>
      if sight.hand.is_over() {
        <span class="gain" class.is-up={@holding.gain > 0}>{words.signed(@holding.gain)}</span>
      }
    </div>
    <div class="held" key={sight.hand.number}>
      <CardPair cards={@holding.cards}/>
      <span class="doing">{doing(sight, seat)}</span>
    </div>
    <p class="stare" class.at-me={@holding.stare?.target == sight.me}>
      if @holding.stare is some(stare) { {stares.describe(sight, stare)} }
    </p>
    <div class="extra">children()</div>
  </article>
}

table ear_label(ears: Ears) -> Str {
  :twitching => "Twitching!"
  :still     => "Ear is still"
  :hidden    => "You can't tell"
}

// A choice stands when its player sits out or leaves, so it's said first.
fn doing(sight: Sight, seat: Int) -> Text {
  player = sight.seats[seat]
  if player.is_ready { return "Ready" }
  if played(sight.hand.holdings[seat]) is some(what) {
    if player.has_left { return "{what}, has left" }
    return if player.is_away { "{what}, sitting out" } else { what }
  }

  if player.has_left { return "Has left" }
  if player.is_away { return "Sitting out" }
  if sight.hand.turn == seat { "Choosing…" } else { "Yet to choose" }
}

fn played(holding: SeenHolding) -> Text? {
  if holding.winnings > 0 { return "Won {holding.winnings}" }
  match try holding.choice {
    :stay => "Stayed in"
    :fold => "Folded"
  }
}
