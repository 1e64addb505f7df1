// What a player has seen that bears on each active habit, and on each rival's stares. It stops
// short of drawing conclusions, since that's the game.
import ./habits { Cards, Habit }
import ./moves { Mark }
import ./sight { SeenHand, Sight }

// The finished hands that the player has seen this seat play with its active habit.
fn hands_with_habit(sight: Sight, seat: Int) -> List<SeenHand> {
  sight.finished_hands()
    .filter(hand => hand.holdings.has(seat) and not hand.old_habits.any(it => it == seat))
}

// A rival's cards in the hands when their ear twitched, or else in those when it didn't.
pub fn cards_by_ear(sight: Sight, rival: Int, twitched: Bool) -> List<Cards> {
  hands_with_habit(sight, rival)
    .filter(hand => hand.holdings[rival].twitches == twitched)
    .filter_map(hand => hand.holdings[rival].cards)
}

// How often a rival has stared at a twitching ear, or else at a still one, whatever anyone's habit
// was then. A stare at the player is neither, since they can't see their own ear.
pub fn stares_by_ear(sight: Sight, rival: Int, twitched: Bool) -> Int {
  sight.finished_hands().count(hand => {
    hand.holdings.get(rival)?.stare is some(stare) and hand.twitches_under(stare) == twitched
  })
}

// How the table treated a player's hand. It was read if any stare at it was right.
pub type Reaction = read | misread | ignored

pub fn own_cards_by_reaction(sight: Sight, reaction: Reaction) -> List<Cards> {
  hands_with_habit(sight, sight.me)
    .filter(hand => reaction_to(hand, sight.me) == reaction)
    .filter_map(hand => hand.holdings[sight.me].cards)
}

fn reaction_to(hand: SeenHand, seat: Int) -> Reaction {
  stares = hand.holdings.values().filter_map(it => it.stare).filter(stare => stare.target == seat)
  if stares.is_empty() { return :ignored }
  if stares.any(stare => stare.is_right == true) { :read } else { :misread }
}

// What the player has wrongly named their active habit.
pub fn wrong_guesses(sight: Sight) -> List<Habit> {
  hands_with_habit(sight, sight.me).filter_map(hand => {
    some(:wrong(habit)) = hand.holdings[sight.me].guess else return none
    habit
  })
}

pub fn was_guessed(sight: Sight, mark: Mark) -> Bool {
  mark.subject == sight.me and wrong_guesses(sight).has(mark.habit)
}
