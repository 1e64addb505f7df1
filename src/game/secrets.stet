// Proves that a sight gives nothing away: two games that differ only in what's secret from a player
// look the same to them. Nothing calls this code.
part of game

// Whether the games agree on all that the player in the seat `me` may know. Whatever isn't listed
// here is a secret, such as the active habits, every whim, the deals to come, the rivals' notes,
// and the cards, ears and moves of a hand that they weren't dealt into.
pub spec fn Game.is_alike_for(self, other: Game, me: Int) -> Bool {
  @is_alike_for_anyone(other)
    and (not @is_over or @habits == other.habits)
    and @waiting_since == other.waiting_since
    and (every seat in 0..@seats.size { seats_alike(@seats[seat], other.seats[seat], seat == me) })
    and (if @hand.has(me) { @hand.is_alike_for(other.hand, me) } else { @has_same_results(other) })
    and pasts_alike(@past, other.past, @seats.size, me)
}

spec fn Game.has_same_results(self, other: Game) -> Bool {
  @is_over and if @chips() returns first and other.chips() returns second { first == second }
}

// What anyone may know: who has come and gone, and how far the game has got.
spec fn Game.is_alike_for_anyone(self, other: Game) -> Bool {
  @is_over == other.is_over
    and @past.size == other.past.size
    and @deals_left.size == other.deals_left.size
    and @habits.size == other.habits.size
    and @newcomers == other.newcomers
    and @hand.seats == other.hand.seats
    and @hand.is_over() == other.hand.is_over()
    and @seats.size == other.seats.size
    and every seat in 0..@seats.size {
      @seats[seat].player == other.seats[seat].player
        and @seats[seat].has_left == other.seats[seat].has_left
    }
}

spec fn seats_alike(a: Seat, b: Seat, is_mine: Bool) -> Bool {
  a.is_ready == b.is_ready
    and a.is_away == b.is_away
    and (not is_mine or a.crossed_out == b.crossed_out)
}

// Of the hands that a player missed, they may know who was dealt in, what everyone's chips came to
// in all, and whether a habit that they've seen in play has been replaced.
spec fn pasts_alike(a: [Hand], b: [Hand], seats: Size, me: Int) -> Bool {
  a.size == b.size
    and (every index in 0..a.size {
      a[index].seats == b[index].seats
        and (not a[index].has(me)
          or (a[index].is_alike_for(b[index], me) and every seat in a[index].seats {
            is_named_since(a, index, seat) == is_named_since(b, index, seat)
          }))
    })
    and (a.all(hand => hand.has(me)) or end_on_same_chips(a, b, seats))
}

spec fn is_named_since(hands: [Hand], first: Int, seat: Int) -> Bool {
  any index in first..hands.size { hands[index].was_named_by(seat) }
}

spec fn end_on_same_chips(a: [Hand], b: [Hand], seats: Size) -> Bool {
  if chips_after(a, seats) returns first and chips_after(b, seats) returns second {
    first == second
  }
}

pub proof fn sight_keeps_secrets(a: Game, b: Game, me: Int) {
  require a.is_alike_for(b, me)
  claim if a.sight(me) returns first and b.sight(me) returns second { identical(first, second) }

  if a.hand.has(me) { same_hand(a.hand, b.hand, a.past.size + 1, [], me) }
  same_past(a.past, b.past, a.seats.size, me)
  same_chips(a, b, me)
}

proof fn same_chips(a: Game, b: Game, me: Int) {
  require a.is_alike_for(b, me)
  claim if a.chips() returns first and b.chips() returns second { first == second }

  if a.hand.has(me) { same_gains(a.hand, b.hand, me) }
}

proof fn same_past(a: [Hand], b: [Hand], seats: Size, me: Int) {
  require pasts_alike(a, b, seats, me)
  claim if seen_hands(a, me) returns first and seen_hands(b, me) returns second {
    identical(first, second)
  }
}

proof fn same_hand(a: Hand, b: Hand, number: Int, old_habits: [Int], me: Int) {
  require a.is_alike_for(b, me)
  claim if seen_hand(a, number, old_habits, me) returns first
      and seen_hand(b, number, old_habits, me) returns second {
    identical(first, second)
  }

  same_gains(a, b, me)
  same_winnings(a, b, me)
}

// The same for any user. Until the game is over, someone who has left or has no cards may know only
// what anyone may.
pub spec fn Game.looks_alike_to(self, other: Game, user_id: Str) -> Bool {
  opaque

  @is_alike_for_anyone(other) and every seat in 0..@seats.size {
    may_look = @is_over or (@hand.has(seat) and not @seats[seat].has_left)
    @seats[seat].player.id != user_id or not may_look or @is_alike_for(other, seat)
  }
}

pub proof fn Game.keeps_secrets_from(self, other: Game, user_id: Str) {
  claim if @looks_alike_to(other, user_id) {
    @players() == other.players() and @is_over == other.is_over
  }

  claim if @looks_alike_to(other, user_id) and @seat_of(user_id) is some(me) {
    @past.size == other.past.size
      and @seats.size == other.seats.size
      and @hand.turn() == other.hand.turn()
      and @hand.is_over() == other.hand.is_over()
      and @hand.seats == other.hand.seats
      and every spot, seat in @hand.seats {
        seat != me or @hand.holdings[spot].stare == other.hand.holdings[spot].stare
      }
  }

  claim if @looks_alike_to(other, user_id) { @seat_of(user_id) == other.seat_of(user_id) }
  claim if @looks_alike_to(other, user_id) and @seat_of(user_id) is some(me) {
    every now: Moment { @may_hurry(me, now) == other.may_hurry(me, now) }
  }

  claim if @looks_alike_to(other, user_id)
      and @seat_of(user_id) is some(me)
      and @sight(me) returns first
      and other.sight(me) returns second {
    first == second
  }

  if @looks_alike_to(other, user_id) and @seat_of(user_id) is some(me) {
    sight_keeps_secrets(self, other, me)
    same_winnings(@hand, other.hand, me)
  }
}
