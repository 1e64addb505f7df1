// The house's regulars, who can fill empty seats. They decide from a Sight, as a person does, and
// from their own whim in this hand.
import ../../share/evidence
import ../../share/habits { Cards, Habit, all_draws }
import ../../share/moves { Choice, Stare }
import ../../share/sight { Sight }
import ./luck { Pick, Whim }

// A regular stays in with at least a `caution` percent chance of winning, and bluffs on `bluffs`
// hands in ten.
pub table Regular | title: Str | caution: Int | bluffs: Int {
  bramble         | "Bramble"  | 28           | 2
  clover          | "Clover"   | 42           | 0
  thistle         | "Thistle"  | 22           | 4
  hazel           | "Hazel"    | 35           | 1
  sorrel          | "Sorrel"   | 32           | 3
}

pub fn Regular.choice(self, sight: Sight) -> Choice {
  mine = sight.hand.holdings[sight.me].cards else panic("a player sees their own cards")
  if chance_to_win(sight, mine) >= @caution { return :stay }

  // Rivals can't see these cards, so they serve as dice.
  roll = (mine.low * 7 + mine.high * 3 + sight.hand.number) % 10
  nobody_stayed = sight.hand.holdings.all((_, holding) => holding.choice != some(:stay))
  if nobody_stayed and roll < @bluffs { :stay } else { :fold }
}

// A percentage.
fn chance_to_win(sight: Sight, mine: Cards) -> Int {
  var chance = 100
  for rival in sight.rivals() {
    choice = sight.hand.holdings[rival].choice
    if choice == some(:fold) { continue }
    likely = likely_cards(sight, rival)

    // Someone who has stayed in is taken to have a fair hand, if their ear allows it.
    fair = likely.filter(cards => cards.total() >= 10)
    theirs = if choice == some(:stay) and not fair.is_empty() { fair } else { likely }
    chance = chance * theirs.count(cards => cards.total() <= mine.total()) / theirs.size
  }

  chance
}

// The habits that agree with everything that a rival's ear has done. The real one is among them.
fn suspects(sight: Sight, rival: Int) -> List<Habit> {
  twitched = evidence.cards_by_ear(sight, rival, twitched: true)
  still = evidence.cards_by_ear(sight, rival, twitched: false)
  Habit.all.filter(habit => {
    twitched.all(cards => habit.fits(cards)) and not still.any(cards => habit.fits(cards))
  })
}

// What a rival may be holding, given their ear. A hand is listed once for each way to explain it.
fn likely_cards(sight: Sight, rival: Int) -> List<Cards> {
  twitches = sight.hand.holdings[rival].twitches
  draws = all_draws()
  suspects(sight, rival).flat_map(habit => draws.filter(cards => habit.fits(cards) == twitches))
}

// A regular who was always honest would show their rivals their own twitches.
pub fn stare(sight: Sight, whim: Whim) -> Stare? {
  claim result?.target != sight.me
  claim if whim is :hold_back { result is none }
  claim if whim is :feint(_) { result is not none }

  match whim {
    :ordinary => honest_stare(sight)
    :hold_back => none
    :feint(pick) => feint(sight, pick)
  }
}

// It's at a twitching ear, with a bet that's right at least three times in four.
fn honest_stare(sight: Sight) -> Stare? {
  claim result?.target != sight.me

  for rival in sight.rivals() {
    if sight.hand.holdings[rival].twitches != true { continue }
    likely = likely_cards(sight, rival)
    for bet in suspects(sight, rival) {
      if likely.count(cards => bet.fits(cards)) * 4 >= likely.size * 3 {
        return Stare { target: rival, bet }
      }
    }
  }

  none
}

// It's at whoever was picked, whatever their ear is doing, with the bet that's likeliest to be
// right.
fn feint(sight: Sight, pick: Pick) -> Stare {
  rivals = sight.rivals()
  target = rivals[pick % rivals.size]
  likely = likely_cards(sight, target)
  bet = Habit.all.max_by(habit => likely.count(cards => habit.fits(cards))) else never
  Stare { target, bet }
}

// Once a regular has been read a few times, they look for what those hands had in common.
pub fn guess(sight: Sight) -> Habit? {
  read_hands = evidence.own_cards_by_reaction(sight, :read)
  if read_hands.size < 3 { return none }
  lately = read_hands[read_hands.size - 3..]
  tried = evidence.wrong_guesses(sight)
  fitting = Habit.all.filter(habit => not tried.has(habit) and lately.all(it => habit.fits(it)))
  ignored = evidence.own_cards_by_reaction(sight, :ignored)
  fitting.min_by(habit => ignored.count(cards => habit.fits(cards)))
}
