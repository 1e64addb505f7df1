// Proves that a sight gives nothing away: two games that differ only in what's secret from a player
// look the same to them. Nothing calls this code.
part of game

// Whether the games agree on all that the player in the seat `me` may know. Whatever isn't listed
// here is a secret, such as the active habits, every whim, the deals to come and the rivals' notes.
pub spec fn Game.is_alike_for(self, other: Game, me: Int) -> Bool {
  @is_over == other.is_over
    and (not @is_over or @habits == other.habits)
    and @deals_left.size == other.deals_left.size
    and @waiting_since == other.waiting_since
    and @seats.size == other.seats.size
    and (every seat in 0..@seats.size { seats_alike(@seats[seat], other.seats[seat], seat == me) })
    and @hand.is_alike_for(other.hand, me)
    and @past.size == other.past.size
    and every index in 0..@past.size { @past[index].is_alike_for(other.past[index], me) }
}

spec fn seats_alike(a: Seat, b: Seat, is_mine: Bool) -> Bool {
  a.player == b.player
    and a.is_ready == b.is_ready
    and a.is_away == b.is_away
    and (not is_mine or a.crossed_out == b.crossed_out)
}

pub proof fn sight_keeps_secrets(a: Game, b: Game, me: Int) {
  require a.is_alike_for(b, me)
  claim if a.sight(me) returns first and b.sight(me) returns second { first == second }

  same_hand(a.hand, b.hand, a.past.size + 1, me)
  same_past(a, b, me)
  same_chips(a, b, me)
}

proof fn same_chips(a: Game, b: Game, me: Int) {
  require a.is_alike_for(b, me)
  claim if a.chips() returns first and b.chips() returns second { first == second }

  same_gains(a.hand, b.hand, me)
  prove every index in 0..a.past.size {
    if a.past[index].gains() returns first and b.past[index].gains() returns second {
      first == second
    }
  }
}

proof fn same_past(a: Game, b: Game, me: Int) {
  require a.is_alike_for(b, me)
  claim if seen_hands(a.past, me) returns first and seen_hands(b.past, me) returns second {
    first == second
  }

  prove every index in 0..a.past.size {
    if seen_hand(a.past[index], index + 1, me) returns first
        and seen_hand(b.past[index], index + 1, me) returns second {
      first == second
    }
  } by {
    same_hand(a.past[index], b.past[index], index + 1, me)
  }
}

proof fn same_hand(a: Hand, b: Hand, number: Int, me: Int) {
  require a.is_alike_for(b, me)
  claim if seen_hand(a, number, me) returns first and seen_hand(b, number, me) returns second {
    first == second
  }

  same_gains(a, b, me)
  same_winnings(a, b, me)
}

// The same for any user. Someone who wasn't dealt in may know only who is playing, and whether the
// game is over.
pub spec fn Game.looks_alike_to(self, other: Game, user_id: Str) -> Bool {
  opaque

  @is_over == other.is_over and @seats.size == other.seats.size and every seat in 0..@seats.size {
    @seats[seat].player == other.seats[seat].player
      and (@seats[seat].player.id != user_id or @is_alike_for(other, seat))
  }
}

pub proof fn Game.keeps_secrets_from(self, other: Game, user_id: Str) {
  claim if @looks_alike_to(other, user_id) {
    @players() == other.players() and @is_over == other.is_over
  }

  claim if @looks_alike_to(other, user_id) and @seat_of(user_id) is some(me) {
    @past.size == other.past.size
      and @seats.size == other.seats.size
      and @hand.turn() == other.hand.turn()
      and @hand.is_over() == other.hand.is_over()
      and @hand.seats == other.hand.seats
      and every spot, seat in @hand.seats {
        seat != me or @hand.holdings[spot].stare == other.hand.holdings[spot].stare
      }
  }

  claim if @looks_alike_to(other, user_id) { @seat_of(user_id) == other.seat_of(user_id) }
  claim if @looks_alike_to(other, user_id) and @seat_of(user_id) is some(me) {
    every now: Moment { @may_hurry(me, now) == other.may_hurry(me, now) }
  }

  claim if @looks_alike_to(other, user_id)
      and @seat_of(user_id) is some(me)
      and @sight(me) returns first
      and other.sight(me) returns second {
    first == second
  }

  if @looks_alike_to(other, user_id) and @seat_of(user_id) is some(me) {
    sight_keeps_secrets(self, other, me)
    same_winnings(@hand, other.hand, me)
  }
}
