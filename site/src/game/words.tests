import ../../../share/habits { Cards }
import ../../../share/sight { SeenHolding, SeenSeat }

// What Ann is told of a hand where she and Bo both stayed in with 11, and won these chips.
fn outcome_of(winnings: [Int]) -> Text {
  holdings = winnings.map(won => SeenHolding {
    cards: Cards(5, 6),
    twitches: none,
    choice: :stay,
    stare: none,
    guess: none,
    winnings: won,
    gain: won - 3,
  })

  hand = SeenHand {
    number: 2,
    order: [1, 0],
    turn: none,
    pot: 6,
    old_habits: [],
    holdings: Map.of([0, 1], seat => (seat, holdings[seat])),
  }

  seats = ["Ann", "Bo"].map(name => SeenSeat {
    name,
    chips: 50,
    hands: 2,
    is_ready: false,
    is_regular: false,
    is_away: false,
    has_left: false,
    has_place: false,
    last_habit: none,
  })

  sight = Sight { me: 0, length: 12, is_over: false, seats, past: [], hand, crossed_out: [] }
  outcome(sight, sight.hand)
}

expect outcome_of([3, 3]) == "Bo and you split the pot with 11."
expect outcome_of([6, 0]) == "You took the pot with 11."
