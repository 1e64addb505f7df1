// A game as it looks from one seat. This is all that a page is ever sent of it.
import ./habits { Cards, Habit }
import ./moves { Choice, Mark }

// A rival's guess isn't seen until it's judged, and a wrong one's habit never is.
pub type SeenGuess = sealed(Habit) | right(Habit) | wrong(Habit?)

// Only the player who stared sees the bet. `is_right` is none until the hand is over.
pub data SeenStare { target: Int, bet: Habit?, is_right: Bool? }

pub data SeenHolding {
  cards: Cards?,    // A rival's are none until the hand is over.
  twitches: Bool?,  // Your own is always none.
  choice: Choice?,
  stare: SeenStare?,
  guess: SeenGuess?,
  winnings: Int,  // from the pot
  gain: Int,      // in all, which may be negative
}

// `order` has the seats that were dealt in, in the order that they choose. `holdings` is by seat.
pub data SeenHand {
  number: Int,
  order: List<Int>,
  turn: Int?,
  pot: Int,
  holdings: Map<Int, SeenHolding>,
  old_habits: List<Size>,  // the seats whose habit has been replaced since
}

pub data SeenSeat {
  name: Text,
  chips: Int,
  hands: Int,      // that they've been dealt into
  is_ready: Bool,  // for the next hand
  is_regular: Bool,
  is_away: Bool,
  has_left: Bool,
  has_place: Bool,     // in the results, so nobody has one until the game is over
  last_habit: Habit?,  // This is none until the game is over.
}

// It has only the hands that the player was dealt into, and `hand` is the latest of them.
pub data Sight {
  me: Int,
  length: Int,
  is_over: Bool,
  seats: List<SeenSeat>,
  past: List<SeenHand>,
  hand: SeenHand,
  crossed_out: List<Mark>,
}

pub fn SeenHand.is_over(self) -> Bool { @turn is none }

// Whether the ear that was stared at twitched in this hand. It's none if that's your own.
pub fn SeenHand.twitches_under(self, stare: SeenStare) -> Bool? { @holdings[stare.target].twitches }

// Everyone who has been dealt in.
pub fn Sight.all_seats(self) -> List<Int> { List.filled_by(@seats.size, seat => seat) }

// The other seats in this hand, in order from the one that chooses after the player's.
pub fn Sight.rivals(self) -> List<Int> {
  claim not result.has(@me)

  @hand.order.filter(seat => seat != @me).sorted_by(seat => (seat < @me, seat))
}

pub fn Sight.finished_hands(self) -> List<SeenHand> {
  if @hand.is_over() { @past + [@hand] } else { @past }
}
