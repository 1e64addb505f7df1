// Proves that a sight gives nothing away: two games that differ only in what's secret from a player
// look the same to them. Nothing calls this code.
part of game

// Whether the games agree on all that the player in the seat `me` may know. Whatever isn't listed
// here is a secret, such as the active habits, every whim, the deals to come, the rivals' notes,
// and the cards, ears and moves of a hand that they weren't dealt into.
pub spec fn Game.is_alike_for(self, other: Game, me: Int) -> Bool {
  @is_alike_for_anyone(other)
    and (not @is_over or (@habits == other.habits and @ran_full_length == other.ran_full_length))
    and @waiting_since == other.waiting_since
    and (every seat in 0..@seats.size { seats_alike(@seats[seat], other.seats[seat], seat == me) })
    and (if @hand.has(me) { @hand.is_alike_for(other.hand, me) } else { @has_same_results(other) })
    and pasts_alike(@past, other.past, @seats.size, me)
}

spec fn Game.has_same_results(self, other: Game) -> Bool {
  @is_over and if @chips() returns first and other.chips() returns second { first == second }
}

// What anyone may know: who has come and gone, and how far the game has got.
spec fn Game.is_alike_for_anyone(self, other: Game) -> Bool {
  @is_over == other.is_over
    and @past.size == other.past.size
    and @deals_left.size == other.deals_left.size
    and @habits.size == other.habits.size
    and @newcomers == other.newcomers
    and @hand.seats == other.hand.seats
    and @hand.is_over() == other.hand.is_over()
    and @seats.size == other.seats.size
    and every seat in 0..@seats.size {
      @seats[seat].player == other.seats[seat].player
        and @seats[seat].has_left == other.seats[seat].has_left
    }
}

spec fn seats_alike(a: Seat, b: Seat, is_mine: Bool) -> Bool {
  a.is_ready == b.is_ready
    and a.is_away == b.is_away
    and (not is_mine or a.crossed_out == b.crossed_out)
}

// Of the hands that a player missed, they may know who was dealt in, what everyone's chips came to
// in all, and whether a habit that they've seen in play has been replaced.
spec fn pasts_alike(a: [Hand], b: [Hand], seats: Size, me: Int) -> Bool {
  a.size == b.size
    and (every index in 0..a.size {
      a[index].seats == b[index].seats
        and (not a[index].has(me)
          or (a[index].is_alike_for(b[index], me) and every seat in a[index].seats {
            is_named_since(a, index, seat) == is_named_since(b, index, seat)
          }))
    })
    and (a.all(hand => hand.has(me)) or end_on_same_chips(a, b, seats))
}

spec fn is_named_since(hands: [Hand], first: Int, seat: Int) -> Bool {
  any index in first..hands.size { hands[index].was_named_by(seat) }
}

spec fn end_on_same_chips(a: [Hand], b: [Hand], seats: Size) -> Bool {
  if chips_after(a, seats) returns first and chips_after(b, seats) returns second {
    first == second
  }
}

pub proof fn sight_keeps_secrets(a: Game, b: Game, me: Int) {
  require a.is_alike_for(b, me)
  claim if a.sight(me) returns first and b.sight(me) returns second { identical(first, second) }

  if a.hand.has(me) { same_hand(a.hand, b.hand, a.past.size + 1, [], me) }
  same_past(a.past, b.past, a.seats.size, me)
  same_chips(a, b, me)
  same_hands_dealt(a, b, me)
  if a.chips() returns chips and a.hands_dealt() returns hands and a.have_places() returns places {
    same_seats(a, b, chips, hands, places, if a.is_over { a.habits } else { none }, me)
  }
}

proof fn same_seats(
  a: Game,
  b: Game,
  chips: [Int],
  hands: [Int],
  places: [Bool],
  habits: List<Habit>?,
  me: Int,
) {
  require a.is_alike_for(b, me)
  claim if seen_seats(a.seats, chips, hands, places, habits) returns first
      and seen_seats(b.seats, chips, hands, places, habits) returns second {
    identical(first, second)
  }
}

proof fn same_hands_dealt(a: Game, b: Game, me: Int) {
  require a.is_alike_for(b, me)
  claim if a.hands_dealt() returns first and b.hands_dealt() returns second { first == second }

  prove every seat in 0..a.seats.size {
    a.past.count(hand => hand.has(seat)) == b.past.count(hand => hand.has(seat))
  } by {
    same_count(a.past, b.past, seat)
  }
}

proof fn same_count(a: [Hand], b: [Hand], seat: Int) {
  require a.size == b.size and every index in 0..a.size { a[index].seats == b[index].seats }
  claim a.count(hand => hand.has(seat)) == b.count(hand => hand.has(seat))

  if a.size > 0 { same_count(a[..a.size - 1], b[..b.size - 1], seat) }
}

proof fn same_chips(a: Game, b: Game, me: Int) {
  require a.is_alike_for(b, me)
  claim if a.chips() returns first and b.chips() returns second { first == second }

  if a.hand.has(me) { same_gains(a.hand, b.hand, me) }
  if a.past.all(hand => hand.has(me)) { same_chips_after(a.past, b.past, a.seats.size, me) }
}

proof fn same_chips_after(a: [Hand], b: [Hand], seats: Size, me: Int) {
  require a.size == b.size and every index in 0..a.size { a[index].is_alike_for(b[index], me) }
  claim end_on_same_chips(a, b, seats)

  prove every index in 0..a.size {
    if a[index].gains_by_seat(seats) returns first
        and b[index].gains_by_seat(seats) returns second {
      first == second
    }
  } by {
    same_gains(a[index], b[index], me)
  }
}

proof fn same_past(a: [Hand], b: [Hand], seats: Size, me: Int) {
  require pasts_alike(a, b, seats, me)
  claim if seen_hands(a, me) returns first and seen_hands(b, me) returns second {
    identical(first, second)
  }

  same_indexes(a, b, me)
  prove every index in 0..a.size {
    if a[index].has(me)
        and seen_past_hand(a, index, me) returns first
        and seen_past_hand(b, index, me) returns second {
      identical(first, second)
    }
  } by {
    same_past_hand(a, b, seats, index, me)
  }
}

proof fn same_indexes(a: [Hand], b: [Hand], me: Int) {
  require a.size == b.size and every index in 0..a.size { a[index].seats == b[index].seats }
  claim if indexes_with(a, me) returns first and indexes_with(b, me) returns second {
    first == second
  }

  filter_same(range_list(0, a.size), index => a[index].has(me), index => b[index].has(me))
}

proof fn same_past_hand(a: [Hand], b: [Hand], seats: Size, index: Int, me: Int) {
  require pasts_alike(a, b, seats, me), 0 <= index < a.size
  claim if a[index].has(me)
      and seen_past_hand(a, index, me) returns first
      and seen_past_hand(b, index, me) returns second {
    identical(first, second)
  }

  if a[index].has(me) {
    same_replaced(a, b, index)
    if replaced_since(a, index) returns old_habits {
      same_hand(a[index], b[index], index + 1, old_habits, me)
    }
  }
}

proof fn same_replaced(a: [Hand], b: [Hand], index: Int) {
  require 0 <= index < a.size == b.size and a[index].seats == b[index].seats
  require every seat in a[index].seats {
    is_named_since(a, index, seat) == is_named_since(b, index, seat)
  }

  claim if replaced_since(a, index) returns first and replaced_since(b, index) returns second {
    first == second
  }

  filter_same(
    a[index].seats,
    seat => was_named_since(a, index, seat),
    seat => was_named_since(b, index, seat),
  )
}

proof fn same_hand(a: Hand, b: Hand, number: Int, old_habits: [Size], me: Int) {
  require a.is_alike_for(b, me)
  claim if seen_hand(a, number, old_habits, me) returns first
      and seen_hand(b, number, old_habits, me) returns second {
    identical(first, second)
  }

  same_holdings(a, b, me)
  same_winnings(a, b, me)
}

proof fn same_holdings(a: Hand, b: Hand, me: Int) {
  require a.is_alike_for(b, me)
  claim if seen_holdings(a, me) returns first and seen_holdings(b, me) returns second {
    identical(first, second)
  }

  same_gains(a, b, me)
  same_winnings(a, b, me)
}

// The same for any user. Until the game is over, someone who has left or has no cards may know only
// what anyone may.
pub spec fn Game.looks_alike_to(self, other: Game, user_id: Str) -> Bool {
  opaque

  @is_alike_for_anyone(other) and every seat in 0..@seats.size {
    may_look = @is_over or (@hand.has(seat) and not @seats[seat].has_left)
    @seats[seat].player.id != user_id or not may_look or @is_alike_for(other, seat)
  }
}

pub proof fn Game.shows_same_waiters(self, other: Game, user_id: Str, seated: [Player]) {
  claim if @looks_alike_to(other, user_id)
      and @waiters(seated) returns first
      and other.waiters(seated) returns second {
    identical(first, second)
  }

  if @looks_alike_to(other, user_id) {
    prove every player in seated { @wait_of(player.id) == other.wait_of(player.id) } by {
      same_wait(self, other, player.id)
    }

    map_same(seated, player => @wait_of(player.id), player => other.wait_of(player.id))
  }
}

proof fn same_wait(a: Game, b: Game, player_id: Str) {
  require a.is_alike_for_anyone(b)
  claim a.wait_of(player_id) == b.wait_of(player_id)

  prove a.seat_of(player_id) == b.seat_of(player_id)
}

pub proof fn Game.keeps_secrets_from(self, other: Game, user_id: Str) {
  claim if @looks_alike_to(other, user_id) {
    @players() == other.players()
      and @is_over == other.is_over
      and @past.size == other.past.size
      and @deals_left.size == other.deals_left.size
      and @seats.size == other.seats.size
      and @hand.seats == other.hand.seats
      and @hand.is_over() == other.hand.is_over()
  }

  claim if @looks_alike_to(other, user_id) {
    @seat_of(user_id) == other.seat_of(user_id)
      and @playing_seat(user_id) == other.playing_seat(user_id)
  }

  claim if @looks_alike_to(other, user_id) and @playing_seat(user_id) is some(me) {
    @hand.seat_to_choose() == other.hand.seat_to_choose()
      and @hand.spot_of(me) is some(spot)
      and other.hand.spot_of(me) == spot
      and @hand.holdings[spot].stare == other.hand.holdings[spot].stare
      and every seat: Int { @hand.has(seat) == other.hand.has(seat) }
  }

  claim if @looks_alike_to(other, user_id) and @playing_seat(user_id) is some(me) {
    every now: Moment { @may_hurry(me, now) == other.may_hurry(me, now) }
  }

  claim if @looks_alike_to(other, user_id)
      and @viewing_seat(user_id) is some(me)
      and @sight(me) returns first
      and other.sight(me) returns second {
    identical(first, second)
  }

  if @looks_alike_to(other, user_id) and @viewing_seat(user_id) is some(me) {
    sight_keeps_secrets(self, other, me)
    if @hand.has(me) { same_winnings(@hand, other.hand, me) }
  }
}
