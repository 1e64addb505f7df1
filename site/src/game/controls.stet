// The buttons for whatever the player can do now.
import ../../../share/house_rules { cost_to_stay }
import ../../../share/moves { HandId }
import ../../../share/sight { Sight }
import ../../../src/playing
import ./words

pub view Controls(sight: Sight, hand_id: HandId) {
  if sight.hand.turn == sight.me {
    <Choices sight={sight} hand_id={hand_id}/>
  } else if sight.hand.is_over() and not sight.seats[sight.me].is_ready {
    <button class="primary" on.click={await Server.playing.get_ready(hand_id)}>
      if sight.hand.number == sight.length { "See the results" } else { "Next hand" }
    </button>
  } else {
    <p class="waiting">"Waiting for {words.listed(awaited(sight))}"</p>
  }
}

view Choices(sight: Sight, hand_id: HandId) {
  folded = sight.hand.holdings.count(holding => holding.choice == some(:fold))

  if folded == sight.seats.size - 1 {
    <button class="primary" on.click={await Server.playing.choose(hand_id, :stay)}>
      "Take the pot"
    </button>
  } else {
    <button class="primary" on.click={await Server.playing.choose(hand_id, :stay)}>
      "Stay in for {cost_to_stay}"
    </button>
    <button on.click={await Server.playing.choose(hand_id, :fold)}>"Fold"</button>
  }
}

fn awaited(sight: Sight) -> List<Text> {
  if sight.hand.turn is some(seat) { return [sight.seats[seat].name] }
  sight.seats.filter(seat => not seat.is_ready).map(seat => seat.name)
}
