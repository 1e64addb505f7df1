// The buttons for whatever the player can do now.
import ../../../share/house_rules { cost_to_stay }
import ../../../share/moves { HandId }
import ../../../share/sight { Sight }
import ../../../src/playing
import ./words

pub view Controls(sight: Sight, hand_id: HandId) {
  if sight.seats[sight.me].is_away {
    <p class="waiting">"You're sitting out."</p>
    <button class="primary" on.click={await Server.playing.set_away(hand_id, false)}>
      "I'm back"
    </button>
  } else if sight.hand.turn == sight.me {
    <Choices sight={sight} hand_id={hand_id}/>
  } else if sight.hand.is_over() and not sight.seats[sight.me].is_ready {
    <button class="primary" on.click={await Server.playing.get_ready(hand_id)}>
      if sight.hand.number == sight.length { "See the results" } else { "Next hand" }
    </button>
  } else {
    <p class="waiting">"Waiting for {words.listed(awaited(sight))}"</p>
    <HurryButton sight={sight} hand_id={hand_id}/>
  }
}

view Choices(sight: Sight, hand_id: HandId) {
  folded = sight.hand.holdings.count((_, holding) => holding.choice == some(:fold))

  if folded == sight.rivals().size {
    <button class="primary" on.click={await Server.playing.choose(hand_id, :stay)}>
      "Take the pot"
    </button>
  } else {
    <button class="primary" on.click={await Server.playing.choose(hand_id, :stay)}>
      "Stay in for {cost_to_stay}"
    </button>
    <button on.click={await Server.playing.choose(hand_id, :fold)}>"Fold"</button>
  }
}

view HurryButton(sight: Sight, hand_id: HandId) {
  live may_hurry = Server.playing.may_hurry(hand_id.game_id)

  if @may_hurry == true {
    <button on.click={await Server.playing.hurry(hand_id)}>
      if sight.hand.is_over() { "Go on anyway" } else { "Fold for them" }
    </button>
  }
}

fn awaited(sight: Sight) -> List<Text> {
  if sight.hand.turn is some(seat) { return [sight.seats[seat].name] }
  sight.hand.order.sorted()
    .map(seat => sight.seats[seat])
    .filter(seat => not (seat.is_ready or seat.is_away or seat.has_left or seat.is_regular))
    .map(seat => seat.name)
}
