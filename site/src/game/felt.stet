// The table during a game: rivals along the far side, the pot, and the player's own place.
import ../../../share/moves { HandId }
import ../../../share/sight { Sight }
import ./controls { Controls }
import ./seat { Seat }
import ./words

pub view Felt(sight: Sight, hand_id: HandId) {
  <section class="felt dark" aria-label="The table">
    <div class="rivals">
      for seat in sight.rivals() { <Seat sight={sight} seat={seat}/> }
    </div>
    <div class="middle">
      <p class="pot"><small>"Pot"</small> <strong>"{sight.hand.pot}"</strong></p>
      <p class="news" role="status">{news(sight)}</p>
    </div>
    <div class="near-side">
      <Seat sight={sight} seat={sight.me}/>
      <div class="controls" tabindex="-1"><Controls sight={sight} hand_id={hand_id}/></div>
    </div>
  </section>
}

fn news(sight: Sight) -> Text {
  seat = sight.hand.turn else return words.outcome(sight, sight.hand)
  if seat != sight.me { return "It's {sight.seats[seat].name}'s turn." }
  total = sight.hand.holdings[seat].cards?.total() else panic("you see your own cards")
  "Your turn. You're holding {total}."
}
