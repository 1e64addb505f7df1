// All of a game's chance is drawn before it starts, so that the rest is plain functions.
import ../../share/habits { Cards, Habit, all_cards }
import ../../share/house_rules { max_seats }

pub type Shift = Int where 1 <= it < Habit.all.size

// A feint's target is drawn before it's known how many will play, so the picks have to divide
// evenly among any number of rivals.
const picks = 60
pub type Pick = Int where 0 <= it < picks

expect every rivals in 1..max_seats { picks % rivals == 0 }

// How a regular goes about staring in one hand. Nobody is ever shown it.
pub type Whim = ordinary | hold_back | feint(Pick)

// What one spot gets at a deal. `shift` picks the next habit of whoever had that spot in the last
// hand, if they named theirs. Only a regular has a use for `whim`.
pub data Draw { cards: Cards, shift: Shift = 1, whim: Whim = :ordinary }

// Each of the other habits is equally likely.
pub fn Draw.habit_after(self, named: Habit) -> Habit {
  claim result != named
  claim (Int(result) - Int(named)).floor_mod(Habit.all.size) == @shift

  Habit.all[(Int(named) + @shift) % Habit.all.size]
}

// `habits` is by seat, in the order that players come. `deals` is by hand, and then by spot.
pub data Luck { habits: List<Habit>, deals: List<List<Draw>> }

// Each habit is drawn by itself, so that knowing your rivals' says nothing about yours. There are
// enough for every seat to go to someone new during each hand.
pub fn shuffle(seats: Size, hands: Size) -> Luck {
  Luck {
    habits: List.filled_by(seats * (hands + 1), _ => Habit.all[Random.below(Habit.all.size)]),
    deals: List.filled_by(hands, _ => one_deal(seats)),
  }
}

fn one_deal(seats: Size) -> List<Draw> {
  var deck = all_cards().flat_map(card => List.filled(4, card))
  var draws = List<Draw>()
  for _ in 0..seats {
    first = deck.swap_remove(Random.below(deck.size))
    second = deck.swap_remove(Random.below(deck.size))
    shift = 1 + Random.below(Habit.all.size - 1)
    draws.push(Draw { cards: Cards(first, second), shift, whim: one_whim() })
  }

  draws
}

fn one_whim() -> Whim {
  match Random.below(10) {
    0 => :hold_back
    1 => :feint(Random.below(picks))
    else => :ordinary
  }
}
