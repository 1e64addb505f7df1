// The table during a game: rivals along the far side, the pot, and the player's own seat.
import ../../../share/moves { HandId }
import ../../../share/sight { Sight }
import ./controls { Controls }
import ./guesses { GuessButton }
import ./seat { Seat }
import ./stares { StareButton }
import ./words

pub view Felt(sight: Sight, hand_id: HandId) {
  live may_stare = not sight.hand.is_over() and sight.hand.holdings[sight.me].stare is none

  <section class="felt dark" aria-label="The table">
    if sight.past.last() is some(previous) and previous.number == sight.hand.number - 1 {
      for i, verdict in guesses.verdicts(sight, previous) key i {
        <p class="verdict" role="status">{verdict}</p>
      }
    }
    <div class="rivals" class.crowded={sight.rivals().size > 3}>
      for seat in sight.rivals() {
        <Seat sight={sight} seat={seat}>
          // The keys close a dialog that's left open when the next hand is dealt.
          if @may_stare {
            <StareButton key={hand_id.number} sight={sight} hand_id={hand_id} target={seat}/>
          }
        </Seat>
      }
    </div>
    <div class="middle">
      <p class="pot"><small>"Pot"</small> <strong>"{sight.hand.pot}"</strong></p>
      <p class="news" role="status">{news(sight)}</p>
    </div>
    <div class="near-side">
      <Seat sight={sight} seat={sight.me}>
        <GuessButton key={hand_id.number} sight={sight} hand_id={hand_id}/>
      </Seat>
      <div class="controls" tabindex="-1"><Controls sight={sight} hand_id={hand_id}/></div>
    </div>
  </section>
}

fn news(sight: Sight) -> Text {
  seat = sight.hand.turn else return words.outcome(sight, sight.hand)
  if seat != sight.me { return "It's {sight.seats[seat].name}'s turn." }
  total = sight.hand.holdings[seat].cards?.total() else panic("you see your own cards")
  "Your turn. You're holding {total}."
}
