// The moves of a hand, and asking for the next hand or for the end. pace.stet has sitting out and
// hurrying, and seating.stet has coming and going.
part of game

// A move says which hand it's for, since the screen that it came from may be behind.
pub fn Game.check_is_at(self, hand_number: Int) {
  claim succeeds == (not @is_over and hand_number == @past.size + 1)

  if @is_over { fail calls.invalid("That game is over.") }
  if hand_number != @hand_number() { fail calls.invalid("The next hand has been dealt.") }
}

pub fn Game.choose(edit self, seat: Int, choice: Choice) {
  claim succeeds == ((old @hand).seat_to_choose() == seat)
  claim if succeeds {
    spot = (old self).spot_of(seat)
    @hand.holdings[spot].choice
      == some(if (old @hand).is_last_one_in(spot) { Choice.stay } else { choice })
  }

  claim if succeeds { @moves_only_for(old self, old @seats[seat].player.id) }

  if @hand.seat_to_choose() != seat { fail calls.invalid("It isn't your turn.") }
  @hand.choose(@spot_of(seat), choice)
}

// A still ear can be stared at too, or a stare would tell its target that they were twitching.
pub fn Game.stare(edit self, seat: Int, stare: Stare) {
  claim succeeds
    == (not (old @hand).is_over()
      and old @hand.holdings[@spot_of(seat)].stare is none
      and stare.target != seat
      and @hand.has(stare.target))
  claim if succeeds { @hand.holdings[@spot_of(seat)].stare == stare }
  claim if succeeds { @moves_only_for(old self, old @seats[seat].player.id) }

  spot = @spot_of(seat)
  if @hand.is_over() {
    fail calls.invalid("It's too late to stare. The cards are face up.")
  }

  if @hand.holdings[spot].stare is not none { fail calls.invalid("You get one stare in a hand.") }
  if stare.target == seat or not @hand.has(stare.target) {
    fail calls.invalid("You can only stare at a rival.")
  }

  @hand.holdings[spot].stare = stare
}

// Seals a guess at the player's own habit, or withdraws it. It isn't judged yet, since the habit is
// active until the next deal.
pub fn Game.guess(edit self, seat: Int, habit: Habit?) {
  claim identical(@habits, old @habits)
  claim @hand.holdings[@spot_of(seat)].guess?.habit() == habit
  claim @moves_only_for(old self, old @seats[seat].player.id)

  spot = @spot_of(seat)
  @hand.holdings[spot].guess = habit.map(named => Guess.sealed(named))
}

pub fn Game.cross_out(edit self, seat: Int, mark: Mark, is_crossed: Bool) {
  if mark.subject >= @seats.size { fail calls.invalid("Nobody is in that seat.") }
  @seats[seat].crossed_out.retain(other => other != mark)
  if is_crossed { @seats[seat].crossed_out.push(mark) }
}

pub fn Game.get_ready(edit self, seat: Int) {
  claim succeeds == (old @hand).is_over()
  claim if fails refusal { identical(refusal, not_played_out()) }

  // The game does move on once nobody else is to be waited for.
  claim if succeeds and every other in old @hand.seats {
    other == seat or old @seats[other].is_ready or (old @seats[other]).is_played_by_house()
  } {
    @is_over or @was_dealt_since(old self)
  }

  claim if succeeds { @moves_only_for(old self, old @seats[seat].player.id) }
  claim if succeeds and not old @is_over {
    @has_waited_for_all(old self, old @seats[seat].player.id)
  }

  @check_hand_is_over()
  @seats[seat].is_ready = true
  if @is_ready_to_move_on() { @move_on() }
}

pub fn Game.end_early(edit self) {
  claim succeeds == (old @hand).is_over()
  claim if fails refusal { identical(refusal, not_played_out()) }
  claim if succeeds { @is_over }

  @check_hand_is_over()
  @finish()
}

fn Game.check_hand_is_over(self) {
  if not @hand.is_over() { fail not_played_out() }
}

// The moves claim this refusal, so that privacy.stet's proof needn't read on into a deal.
fn not_played_out() -> calls.CallError { calls.invalid("This hand has to be played out first.") }
