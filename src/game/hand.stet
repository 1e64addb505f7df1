// One hand of cards: whose turn it is, who wins, and what that does to their chips.
part hand_secrets

import ../../share/habits { Cards, Habit }
import ../../share/house_rules {
  ante, cost_to_stay, guess_penalty, guess_prize, stare_penalty, stare_prize,
}
import ../../share/moves { Choice, Stare }
import ./luck { Whim }

// What a player has named as their own habit. It's judged at the next deal.
pub type Guess = sealed(Habit) | right(Habit) | wrong(Habit)

pub fn Guess.habit(self) -> Habit {
  match self {
    :sealed(habit) | :right(habit) | :wrong(habit) => habit
  }
}

// One player's part in a hand.
pub data Holding {
  cards: Cards,
  twitches: Bool,
  whim: Whim = :ordinary,
  choice: Choice? = none,
  stare: Stare? = none,
  guess: Guess? = none,
}

// `holdings` is by seat, and `opener` is the seat that chooses first.
pub data Hand { opener: Size, holdings: List<Holding> } where opener < holdings.size

pub fn Holding.stays(self) -> Bool { @choice == some(:stay) }

pub fn Holding.named_habit(self) -> Bool { @guess is some(:right(_)) }

pub fn Holding.stake(self) -> Int {
  if @stays() { ante + cost_to_stay } else { ante }
}

// Each seat, in the order that they choose.
pub fn Hand.order(self) -> List<Int> {
  claim every seat in 0..@holdings.size { result.has(seat) }
  claim every seat in result { 0 <= seat < @holdings.size }
  claim every i in 0..result.size {
    every j in 0..i { result[i] != result[j] }
  }

  // They go up from the opener, and then round from the first seat.
  claim every i in 0..result.size {
    every j in 0..i {
      (result[j] < @opener, result[j]) < (result[i] < @opener, result[i])
    }
  }

  seats = List.filled_by(@holdings.size, seat => seat)
  seats.sorted_by(seat => seat < @opener)
}

// The seat that has to choose next, or none if everyone has.
pub fn Hand.turn(self) -> Int? {
  claim (result is none) == @is_over()
  claim if result is some(seat) {
    0 <= seat < @holdings.size and @holdings[seat].choice is none
  }

  // Nobody is skipped.
  claim if result is some(seat) {
    every other, holding in @holdings {
      if (other < @opener, other) < (seat < @opener, seat) { holding.choice is not none }
    }
  }

  @order().first_where(seat => @holdings[seat].choice is none)
}

pub fn Hand.is_over(self) -> Bool { @holdings.all(holding => holding.choice is not none) }

pub fn Hand.is_last_one_in(self, seat: Int) -> Bool {
  claim result
    == every other, holding in @holdings { other == seat or holding.choice == some(:fold) }

  @order().all(other => other == seat or @holdings[other].choice == some(:fold))
}

// The last one in has won already, so can't fold and leave the pot to nobody.
pub fn Hand.choose(edit self, seat: Int, choice: Choice) {
  require @turn() == seat
  claim if @is_over() { @holdings.any(holding => holding.stays()) }

  made = if @is_last_one_in(seat) { Choice.stay } else { choice }
  @holdings[seat].choice = made
}

pub fn Hand.pot(self) -> Int { @holdings.sum(holding => holding.stake()) }

// The seats that stayed in with the highest total, in the order that they chose.
pub fn Hand.winners(self) -> List<Int> {
  claim every i in 0..result.size {
    every j in 0..i { result[i] != result[j] }
  }

  claim every seat, holding in @holdings {
    result.has(seat)
      == (holding.stays() and every rival in @holdings {
        not rival.stays() or rival.cards.total() <= holding.cards.total()
      })
  }

  @order().filter(seat => @holdings[seat].stays() and not @is_beaten(@holdings[seat].cards))
}

fn Hand.is_beaten(self, cards: Cards) -> Bool {
  @holdings.any(rival => rival.stays() and rival.cards.total() > cards.total())
}

// What each seat takes from the pot. Odd chips go to the winners who chose first.
pub fn Hand.winnings(self) -> List<Int> {
  claim result.size == @holdings.size
  claim if @holdings.any(holding => holding.stays()) { result.sum() == @pot() }
  claim every seat, chips in result { chips == 0 or @winners().has(seat) }
  claim every place, seat in @winners() {
    result[seat] == even_share(@pot(), @winners().size, place)
  }

  winners = @winners()

  // If anyone has stayed in, the best of them is a winner.
  prove @holdings.filter(holding => holding.stays()).max_by(holding => holding.cards.total())
      is none
    or not winners.is_empty()
  var shares = List.filled(@holdings.size, 0), left = @pot()
  for place, seat in winners {
    invariant shares.sum() + left == @pot()
    invariant if place == winners.size > 0 { left == 0 }
    invariant if winners.size > 0 {
      left
        == (winners.size - place) * (@pot() / winners.size) + max(0, @pot() % winners.size - place)
    }

    invariant every done in 0..place {
      shares[winners[done]] == even_share(@pot(), winners.size, done)
    }

    invariant every later in place..winners.size { shares[winners[later]] == 0 }

    share = left.ceil_div(winners.size - place)
    prove share == even_share(@pot(), winners.size, place)
    shares[seat] += share
    left -= share
  }

  shares
}

spec fn even_share(pot: Int, winners: Int, place: Int) -> Int {
  require winners > 0

  pot / winners + if place < pot % winners { 1 } else { 0 }
}

// How many chips each seat has gained, or lost if it's negative. Nothing that depends on a card
// counts until the hand is over.
pub fn Hand.gains(self) -> List<Int> {
  claim result.size == @holdings.size
  claim if @is_over() and @holdings.any(holding => holding.stays()) { result.sum() == 0 }
  claim @is_over() or every seat, holding in @holdings { result[seat] == -holding.stake() }
  claim @is_over() or result.sum() == -@pot()
  claim if @is_over() {
    every seat, holding in @holdings {
      result[seat] == @winnings()[seat] - holding.stake() + @side_gain(seat)
    }
  }

  var gains = if @is_over() { @winnings() } else { List.filled(@holdings.size, 0) }
  spec paid_out = gains.sum()
  for seat, holding in @holdings {
    invariant gains.sum() == paid_out - @holdings[..seat].sum(earlier => earlier.stake())

    gains[seat] -= holding.stake()
  }

  if not @is_over() { return gains }
  spec from_pot = gains
  for seat in 0..@holdings.size {
    invariant every other in 0..gains.size {
      gains[other] == from_pot[other] + if other < seat { @side_gain(other) } else { 0 }
    }

    invariant gains.sum() == from_pot.sum() + range_list(0, seat).sum(other => @side_gain(other))

    gains[seat] += @settle_with_rivals(seat)
  }

  proof side_gains_cancel_out(self)
  gains
}

pub fn Hand.is_right(self, stare: Stare) -> Bool { stare.bet.fits(@holdings[stare.target].cards) }

// What a seat gains from its own stare and guess, and from everyone else's.
fn Hand.settle_with_rivals(self, seat: Int) -> Int {
  require 0 <= seat < @holdings.size
  claim result == @side_gain(seat)

  var gain = 0
  for rival in 0..@holdings.size {
    invariant gain
      == range_list(0, rival).sum(other => @prize(seat, other))
        - range_list(0, rival).sum(other => @prize(other, seat))

    if rival != seat { gain += @won_from(seat, rival) - @won_from(rival, seat) }
  }

  gain
}

// What a seat's stare and guess win from one rival. It's negative if they were wrong.
fn Hand.won_from(self, seat: Int, rival: Int) -> Int {
  holding = @holdings[seat]
  by_stare = match holding.stare {
    some(stare) if stare.target == rival => if @is_right(stare) {
      stare_prize
    } else {
      -stare_penalty
    }
    else => 0
  }

  match holding.guess {
    some(:right(_)) => by_stare + guess_prize
    some(:wrong(_)) => by_stare - guess_penalty
    some(:sealed(_)) | none => by_stare
  }
}

spec fn Hand.side_gain(self, seat: Int) -> Int {
  seats = range_list(0, @holdings.size)
  seats.sum(rival => @prize(seat, rival)) - seats.sum(rival => @prize(rival, seat))
}

// The stakes as NOTES.md gives them.
spec fn Hand.prize(self, seat: Int, rival: Int) -> Int {
  (some(mine), some(theirs)) = (@holdings.get(seat), @holdings.get(rival)) else return 0
  if seat == rival { return 0 }
  (if mine.stare is some(stare) and stare.target == rival {
    if stare.bet.fits(theirs.cards) { 2 } else { -3 }
  } else {
    0
  })
    + (if mine.guess is some(:right(_)) { 4 } else { 0 })
    - (if mine.guess is some(:wrong(_)) { 1 } else { 0 })
}

proof fn side_gains_cancel_out(hand: Hand) {
  claim range_list(0, hand.holdings.size).sum(seat => hand.side_gain(seat)) == 0

  seats = range_list(0, hand.holdings.size)
  sum_by_rows_or_columns(
    seats,
    seats,
    (seat, rival) => hand.prize(seat, rival),
    seat => seats.sum(rival => hand.prize(seat, rival)),
    seat => seats.sum(rival => hand.prize(rival, seat)),
  )
}
