// One hand of cards: whose turn it is, who wins, and what that does to their chips.
part hand_secrets

import server/store
import ../../share/habits { Cards, Habit }
import ../../share/house_rules {
  ante, cost_to_stay, guess_penalty, guess_prize, stare_penalty, stare_prize,
}
import ../../share/moves { Choice, Stare }
import ./luck { Whim }

// What a player has named as their own habit. It's judged at the next deal.
pub type Guess = sealed(Habit) | right(Habit) | wrong(Habit)

pub fn Guess.habit(self) -> Habit {
  match self {
    :sealed(habit) | :right(habit) | :wrong(habit) => habit
  }
}

// One player's part in a hand.
pub data Holding {
  cards: Cards,
  twitches: Bool,
  whim: Whim = :ordinary,
  choice: Choice? = none,
  stare: Stare? = none,
  guess: Guess? = none,
}

// A game's seats may not all be dealt in, so a hand numbers its own players from 0, by
// their *spot*. `seats` and `holdings` are by spot, and `opener` is the spot that chooses first. A
// stare's target is a seat.
pub data Hand { opener: Size, seats: List<Size>, holdings: List<Holding> }
  where opener < holdings.size and seats.size == holdings.size and are_in_order(seats)

pub fn are_in_order(seats: [Size]) -> Bool {
  every spot in 0..seats.size {
    every earlier in 0..spot { seats[earlier] < seats[spot] }
  }
}

pub Hand is store.Row {
  version = 2

  fn upgrade(take old: HandV1) -> Hand {
    seats = List.filled_by(old.holdings.size, seat => Size(seat))
    Hand { opener: old.opener, seats, holdings: old.holdings }
  }
}

// A hand as it was saved when every seat was dealt in.
data HandV1 { opener: Size, holdings: List<Holding> } where opener < holdings.size

pub HandV1 is store.Row

pub fn Hand.has(self, seat: Int) -> Bool { @spot_of(seat) is not none }

pub fn Hand.spot_of(self, seat: Int) -> Int? {
  claim every spot, dealt in @seats { (dealt == seat) == (result == spot) }

  @seats.find_where(dealt => dealt == seat)
}

pub fn Hand.was_named_by(self, seat: Int) -> Bool {
  @spot_of(seat) is some(spot) and @holdings[spot].named_habit()
}

pub fn Holding.stays(self) -> Bool { @choice == some(:stay) }

pub fn Holding.named_habit(self) -> Bool { @guess is some(:right(_)) }

pub fn Holding.stake(self) -> Int {
  if @stays() { ante + cost_to_stay } else { ante }
}

// Each spot, in the order that they choose.
pub fn Hand.order(self) -> List<Int> {
  claim every spot in 0..@holdings.size { result.has(spot) }
  claim every spot in result { 0 <= spot < @holdings.size }
  claim every i in 0..result.size {
    every j in 0..i { result[i] != result[j] }
  }

  // They go up from the opener, and then round from the first spot.
  claim every i in 0..result.size {
    every j in 0..i {
      (result[j] < @opener, result[j]) < (result[i] < @opener, result[i])
    }
  }

  spots = List.filled_by(@holdings.size, spot => spot)
  spots.sorted_by(spot => spot < @opener)
}

// The spot that has to choose next, or none if everyone has.
pub fn Hand.turn(self) -> Int? {
  claim (result is none) == @is_over()
  claim if result is some(spot) {
    0 <= spot < @holdings.size and @holdings[spot].choice is none
  }

  // Nobody is skipped.
  claim if result is some(spot) {
    every other, holding in @holdings {
      if (other < @opener, other) < (spot < @opener, spot) { holding.choice is not none }
    }
  }

  @order().first_where(spot => @holdings[spot].choice is none)
}

pub fn Hand.seat_to_choose(self) -> Int? { @turn().map(spot => Int(@seats[spot])) }

pub fn Hand.is_over(self) -> Bool { @holdings.all(holding => holding.choice is not none) }

pub fn Hand.is_last_one_in(self, spot: Int) -> Bool {
  claim result
    == every other, holding in @holdings { other == spot or holding.choice == some(:fold) }

  @order().all(other => other == spot or @holdings[other].choice == some(:fold))
}

// The last one in has won already, so can't fold and leave the pot to nobody.
pub fn Hand.choose(edit self, spot: Int, choice: Choice) {
  require @turn() == spot
  claim if @is_over() { @holdings.any(holding => holding.stays()) }

  made = if @is_last_one_in(spot) { Choice.stay } else { choice }
  @holdings[spot].choice = made
}

pub fn Hand.pot(self) -> Int { @holdings.sum(holding => holding.stake()) }

// The spots that stayed in with the highest total, in the order that they chose.
pub fn Hand.winners(self) -> List<Int> {
  claim every i in 0..result.size {
    every j in 0..i { result[i] != result[j] }
  }

  claim every spot, holding in @holdings {
    result.has(spot)
      == (holding.stays() and every rival in @holdings {
        not rival.stays() or rival.cards.total() <= holding.cards.total()
      })
  }

  @order().filter(spot => @holdings[spot].stays() and not @is_beaten(@holdings[spot].cards))
}

fn Hand.is_beaten(self, cards: Cards) -> Bool {
  @holdings.any(rival => rival.stays() and rival.cards.total() > cards.total())
}

// What each spot takes from the pot. Odd chips go to the winners who chose first.
pub fn Hand.winnings(self) -> List<Int> {
  claim result.size == @holdings.size
  claim if @holdings.any(holding => holding.stays()) { result.sum() == @pot() }
  claim every spot, chips in result { chips == 0 or @winners().has(spot) }
  claim every place, spot in @winners() {
    result[spot] == even_share(@pot(), @winners().size, place)
  }

  winners = @winners()

  // If anyone has stayed in, the best of them is a winner.
  prove @holdings.filter(holding => holding.stays()).max_by(holding => holding.cards.total())
      is none
    or not winners.is_empty()
  var shares = List.filled(@holdings.size, 0), left = @pot()
  for place, spot in winners {
    invariant shares.sum() + left == @pot()
    invariant if place == winners.size > 0 { left == 0 }
    invariant if winners.size > 0 {
      left
        == (winners.size - place) * (@pot() / winners.size) + max(0, @pot() % winners.size - place)
    }

    invariant every done in 0..place {
      shares[winners[done]] == even_share(@pot(), winners.size, done)
    }

    invariant every later in place..winners.size { shares[winners[later]] == 0 }

    share = left.ceil_div(winners.size - place)
    prove share == even_share(@pot(), winners.size, place)
    shares[spot] += share
    left -= share
  }

  shares
}

spec fn even_share(pot: Int, winners: Int, place: Int) -> Int {
  require winners > 0

  pot / winners + if place < pot % winners { 1 } else { 0 }
}

// How many chips each spot has gained, or lost if it's negative. Nothing that depends on a card
// counts until the hand is over.
pub fn Hand.gains(self) -> List<Int> {
  claim result.size == @holdings.size
  claim if @is_over() and @holdings.any(holding => holding.stays()) { result.sum() == 0 }
  claim @is_over() or every spot, holding in @holdings { result[spot] == -holding.stake() }
  claim @is_over() or result.sum() == -@pot()
  claim if @is_over() {
    every spot, holding in @holdings {
      result[spot] == @winnings()[spot] - holding.stake() + @side_gain(spot)
    }
  }

  var gains = if @is_over() { @winnings() } else { List.filled(@holdings.size, 0) }
  spec paid_out = gains.sum()
  for spot, holding in @holdings {
    invariant gains.sum() == paid_out - @holdings[..spot].sum(earlier => earlier.stake())

    gains[spot] -= holding.stake()
  }

  if not @is_over() { return gains }
  spec from_pot = gains
  for spot in 0..@holdings.size {
    invariant every other in 0..gains.size {
      gains[other] == from_pot[other] + if other < spot { @side_gain(other) } else { 0 }
    }

    invariant gains.sum() == from_pot.sum() + range_list(0, spot).sum(other => @side_gain(other))

    gains[spot] += @settle_with_rivals(spot)
  }

  proof side_gains_cancel_out(self)
  gains
}

// The same for each of a game's seats.
pub fn Hand.gains_by_seat(self, seats: Size) -> List<Int> {
  // Someone who wasn't dealt in neither gains nor loses.
  claim every seat, gain in result { @has(seat) or gain == 0 }

  spread(@gains(), @seats, seats)
}

fn spread(gains: [Int], dealt: [Size], seats: Size) -> List<Int> {
  proved require are_in_order(dealt) and gains.size == dealt.size
  claim result.size == seats and result.sum() == gains.sum()
  claim every spot, seat in dealt { result[seat] == gains[spot] }
  claim every seat, gain in result { dealt.has(Size(seat)) or gain == 0 }

  var by_seat = List.filled(seats, 0)
  for spot, gain in gains {
    invariant by_seat.sum() == gains[..spot].sum()
    invariant every done in 0..spot { by_seat[dealt[done]] == gains[done] }
    invariant every seat, had in by_seat { dealt[..spot].has(Size(seat)) or had == 0 }

    by_seat[dealt[spot]] = gain
  }

  by_seat
}

pub fn Hand.is_right(self, stare: Stare) -> Bool {
  target = @spot_of(stare.target) else panic("only someone who is dealt in is stared at")
  stare.bet.fits(@holdings[target].cards)
}

// What a spot gains from its own stare and guess, and from everyone else's.
fn Hand.settle_with_rivals(self, spot: Int) -> Int {
  require 0 <= spot < @holdings.size
  claim result == @side_gain(spot)

  var gain = 0
  for rival in 0..@holdings.size {
    invariant gain
      == range_list(0, rival).sum(other => @prize(spot, other))
        - range_list(0, rival).sum(other => @prize(other, spot))

    if rival != spot { gain += @won_from(spot, rival) - @won_from(rival, spot) }
  }

  gain
}

// What a spot's stare and guess win from one rival. It's negative if they were wrong.
fn Hand.won_from(self, spot: Int, rival: Int) -> Int {
  holding = @holdings[spot]
  by_stare = match holding.stare {
    some(stare) if stare.target == @seats[rival] => if @is_right(stare) {
      stare_prize
    } else {
      -stare_penalty
    }
    else => 0
  }

  match holding.guess {
    some(:right(_)) => by_stare + guess_prize
    some(:wrong(_)) => by_stare - guess_penalty
    some(:sealed(_)) | none => by_stare
  }
}

spec fn Hand.side_gain(self, spot: Int) -> Int {
  spots = range_list(0, @holdings.size)
  spots.sum(rival => @prize(spot, rival)) - spots.sum(rival => @prize(rival, spot))
}

// The stakes as NOTES.md gives them.
spec fn Hand.prize(self, spot: Int, rival: Int) -> Int {
  (some(mine), some(theirs)) = (@holdings.get(spot), @holdings.get(rival)) else return 0
  if spot == rival { return 0 }
  (if mine.stare is some(stare) and stare.target == @seats[rival] {
    if stare.bet.fits(theirs.cards) { 2 } else { -3 }
  } else {
    0
  })
    + (if mine.guess is some(:right(_)) { 4 } else { 0 })
    - (if mine.guess is some(:wrong(_)) { 1 } else { 0 })
}

proof fn side_gains_cancel_out(hand: Hand) {
  claim range_list(0, hand.holdings.size).sum(spot => hand.side_gain(spot)) == 0

  spots = range_list(0, hand.holdings.size)
  sum_by_rows_or_columns(
    spots,
    spots,
    (spot, rival) => hand.prize(spot, rival),
    spot => spots.sum(rival => hand.prize(spot, rival)),
    spot => spots.sum(rival => hand.prize(rival, spot)),
  )
}
