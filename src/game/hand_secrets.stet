// What a player may know of one hand, and proof that its chips give away nothing more. Nothing
// calls this code, and secrets.stet builds on it.
part of hand

// Whether the hands agree on all that the player in the seat `me` may know.
pub spec fn Hand.is_alike_for(self, other: Hand, me: Int) -> Bool {
  @opener == other.opener and @seats == other.seats and every spot in 0..@holdings.size {
    (a, b) = (@holdings[spot], other.holdings[spot])
    if @seats[spot] == me {
      // Everything but your own ear, and the whim that a regular would have had in your seat.
      a.cards == b.cards and a.choice == b.choice and a.stare == b.stare and a.guess == b.guess
    } else {
      // A rival's cards, and whether their stare was right, come out once the hand is over.
      a.twitches == b.twitches
        and a.choice == b.choice
        and a.stare?.target == b.stare?.target
        and verdicts_alike(a.guess, b.guess)
        and (not @is_over()
          or (a.cards == b.cards and @was_right(a.stare) == other.was_right(b.stare)))
    }
  }
}

// Rivals hear that a guess was wrong, but not what it was, and nothing at all of a sealed one.
spec fn verdicts_alike(a: Guess?, b: Guess?) -> Bool {
  match a {
    some(:right(_)) => b == a
    some(:wrong(_)) => b is some(:wrong(_))
    some(:sealed(_)) | none => b is some(:sealed(_)) | none
  }
}

spec fn Hand.was_right(self, stare: Stare?) -> Bool {
  stare is some(made)
    and @spot_of(made.target) is some(spot)
    and made.bet.fits(@holdings[spot].cards)
}

pub proof fn same_winnings(a: Hand, b: Hand, me: Int) {
  require a.is_alike_for(b, me)
  claim a.is_over() == b.is_over()
  claim a.order() == b.order()
  claim a.turn() == b.turn()
  claim a.pot() == b.pot()
  claim if a.is_over() and a.winnings() returns first and b.winnings() returns second {
    first == second
  }

  if a.is_over() { same_winners(a, b, me) }
}

proof fn same_winners(a: Hand, b: Hand, me: Int) {
  require a.is_alike_for(b, me), a.is_over()
  claim a.winners() == b.winners()

  prove a.order() == b.order()

  filter_same(
    a.order(),
    spot => a.holdings[spot].stays() and not a.is_beaten(a.holdings[spot].cards),
    spot => b.holdings[spot].stays() and not b.is_beaten(b.holdings[spot].cards),
  )
}

proof fn same_side_gain(a: Hand, b: Hand, me: Int, spot: Int) {
  require a.is_alike_for(b, me), a.is_over()
  claim a.side_gain(spot) == b.side_gain(spot)

  spots = range_list(0, a.holdings.size)
  sum_same(spots, rival => a.prize(spot, rival), rival => b.prize(spot, rival))
  sum_same(spots, rival => a.prize(rival, spot), rival => b.prize(rival, spot))
}

pub proof fn same_gains(a: Hand, b: Hand, me: Int) {
  require a.is_alike_for(b, me)
  claim if a.gains() returns first and b.gains() returns second { first == second }

  same_winnings(a, b, me)
  if a.is_over() {
    prove every spot in 0..a.holdings.size { a.side_gain(spot) == b.side_gain(spot) } by {
      same_side_gain(a, b, me, spot)
    }
  }
}
