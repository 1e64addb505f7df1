// What each player may see of a game.
part of game

pub fn Game.sight(self, me: Int) -> Sight {
  // Nobody is shown their own twitches, in this hand or any before it.
  claim every hand in result.past { hides_twitch(hand, me) }
  claim hides_twitch(result.hand, me)

  // They're shown just the hands that they were dealt into, each as it is.
  claim every seen in result.past { is_one_of(seen, @past, me) }
  claim if @hand.has(me) {
    shows_truly(result.hand, @hand, me) and result.hand.number == @past.size + 1
  } else {
    is_one_of(result.hand, @past, me)
  }

  claim every index, hand in @past {
    not hand.has(me)
      or result.hand.number == index + 1
      or any seen in result.past { seen.number == index + 1 }
  }

  claim every index, seen in result.past {
    seen.number < (result.past.get(index + 1) else result.hand).number
  }

  claim result.me == me
  claim result.seats.size == @seats.size
  claim every seat, seen in result.seats { seen.has_place == @has_place(seat) }

  var past = seen_hands(@past, me)
  hand = if @hand.has(me) {
    seen_hand(@hand, @hand_number(), [], me)
  } else {
    past.pop() else panic("every seat has been dealt in")
  }

  Sight {
    me,
    length: @length(),
    is_over: @is_over,
    seats: seen_seats(
      @seats,
      @chips(),
      @hands_dealt(),
      @have_places(),
      if @is_over { @habits } else { none },
    ),
    past,
    hand,
    crossed_out: @seats[me].crossed_out,
  }
}

// It also says whose habit has been named since, which is where the notebook starts a new page.
spec fn is_one_of(seen: SeenHand, hands: [Hand], me: Int) -> Bool {
  hands.get(seen.number - 1) is some(hand)
    and hand.has(me)
    and shows_truly(seen, hand, me)
    and every seat in hand.seats {
      seen.old_habits.has(seat) == is_named_since(hands, seen.number - 1, seat)
    }
}

spec fn hides_twitch(hand: SeenHand, me: Int) -> Bool {
  every seat, holding in hand.holdings { seat != me or holding.twitches is none }
}

// It has every rival's ear and every choice. Until everyone has chosen, you see your own cards and
// no others. A habit that's been named is shown.
spec fn shows_truly(seen: SeenHand, hand: Hand, me: Int) -> Bool {
  seen.holdings.size == hand.holdings.size and every spot, holding in hand.holdings {
    seat = hand.seats[spot]
    seen.holdings.get(seat) is some(shown)
      and (seat == me or shown.twitches == some(holding.twitches))
      and shown.cards == (if seat == me or hand.is_over() { some(holding.cards) } else { none })
      and shown.choice == holding.choice
      and (shown.guess is some(:right(_))) == (holding.guess is some(:right(_)))
  }
}

// By seat.
fn Game.hands_dealt(self) -> List<Int> {
  List.filled_by(@seats.size, seat => {
    @past.count(hand => hand.has(seat)) + if @hand.has(seat) { 1 } else { 0 }
  })
}

// By seat.
fn Game.have_places(self) -> List<Bool> { List.filled_by(@seats.size, seat => @has_place(seat)) }

fn seen_seats(
  seats: [Seat],
  chips: [Int],
  hands: [Int],
  have_places: [Bool],
  last_habits: List<Habit>?,
) -> List<SeenSeat> {
  List.filled_by(seats.size, seat => SeenSeat {
    name: seats[seat].player.name,
    chips: chips[seat],
    hands: hands[seat],
    is_ready: seats[seat].is_ready,
    is_regular: seats[seat].player.regular is not none,
    is_away: seats[seat].is_away,
    has_left: seats[seat].has_left,
    has_place: have_places[seat],
    last_habit: last_habits.map(habits => habits[seat]),
  })
}

fn seen_hands(hands: [Hand], me: Int) -> List<SeenHand> {
  indexes_with(hands, me).map(index => seen_past_hand(hands, index, me))
}

fn seen_past_hand(hands: [Hand], index: Int, me: Int) -> SeenHand {
  seen_hand(hands[index], index + 1, replaced_since(hands, index), me)
}

fn indexes_with(hands: [Hand], seat: Int) -> List<Int> {
  claim result == range_list(0, hands.size).filter(index => hands[index].has(seat))
  claim every i in 1..result.size { result[i - 1] < result[i] }

  var indexes = List<Int>()
  for index, hand in hands {
    invariant indexes == range_list(0, index).filter(earlier => hands[earlier].has(seat))

    if hand.has(seat) { indexes.push(index) }
  }

  indexes
}

// The seats in this past hand that have named their habit, then or later. It doesn't say in which
// hand, since the player may not have been dealt into that.
fn replaced_since(hands: [Hand], index: Int) -> List<Size> {
  hands[index].seats.filter(seat => was_named_since(hands, index, seat))
}

fn was_named_since(hands: [Hand], first: Int, seat: Int) -> Bool {
  claim result == is_named_since(hands, first, seat)

  hands[first..].any(hand => hand.was_named_by(seat))
}

fn seen_hand(hand: Hand, number: Int, old_habits: [Size], me: Int) -> SeenHand {
  claim hides_twitch(result, me) and shows_truly(result, hand, me) and result.number == number

  SeenHand {
    number,
    order: seats_at(hand.seats, hand.order()),
    turn: hand.seat_to_choose(),
    pot: hand.pot(),
    holdings: by_seat(hand.seats, seen_holdings(hand, me)),
    old_habits,
  }
}

fn seats_at(seats: [Size], spots: [Int]) -> List<Int> { spots.map(spot => Int(seats[spot])) }

// By spot.
fn seen_holdings(hand: Hand, me: Int) -> List<SeenHolding> {
  (is_over, gains, winnings) = (hand.is_over(), hand.gains(), hand.winnings())
  List.filled_by(hand.holdings.size, spot => {
    (seat, holding) = (hand.seats[spot], hand.holdings[spot])
    SeenHolding {
      cards: if seat == me or is_over { holding.cards } else { none },
      twitches: if seat == me { none } else { holding.twitches },
      choice: holding.choice,
      stare: holding.stare.map(stare => seen_stare(hand, stare, is_mine: seat == me)),
      guess: seen_guess(holding.guess, is_mine: seat == me),
      winnings: if is_over { winnings[spot] } else { 0 },
      gain: gains[spot],
    }
  })
}

fn by_seat(seats: [Size], holdings: [SeenHolding]) -> Map<Int, SeenHolding> {
  proved require are_in_order(seats)
  claim result.size == seats.size
  claim every seat, _ in result { seats.has(seat) }
  claim every spot, seat in seats { result.get(seat) == holdings[spot] }

  var found = Map<Int, SeenHolding>()
  for spot, seat in seats {
    invariant found.size == spot
    invariant every done in 0..spot { found.get(seats[done]) == holdings[done] }
    invariant every later in spot..seats.size { not found.has(seats[later]) }

    found[seat] = holdings[spot]
  }

  found
}

fn seen_stare(hand: Hand, stare: Stare, is_mine: Bool) -> SeenStare {
  SeenStare {
    target: stare.target,
    bet: if is_mine { stare.bet } else { none },
    is_right: if hand.is_over() { hand.is_right(stare) } else { none },
  }
}

table seen_guess(guess: Guess?, is_mine: Bool) -> SeenGuess? {
  some(:right(habit))  | _     => :right(habit)
  some(:wrong(habit))  | true  => :wrong(habit)
  some(:wrong(_))      | false => :wrong(none)
  some(:sealed(habit)) | true  => :sealed(habit)
  _                    | _     => none
}
