// Keeping a game moving when a seat is a regular's, or its player has wandered off or left.
part of game

// The house waits this long before it moves for a seat, so that people can follow along.
const house_pause = 2s

// Makes a move, and restarts the clock if the table is now waiting for something else.
pub fn Game.timed<E>(edit self, now: Moment, move: fn(edit Game) fails E) {
  before = (@hand_number(), @hand.turn())
  move(edit self)
  if (@hand_number(), @hand.turn()) != before { @waiting_since = now }
}

pub fn Game.set_away(edit self, seat: Int, is_away: Bool) {
  claim @moves_only_for(old self, old @seats[seat].player.id)
  claim old @is_over or @has_waited_for_all(old self, old @seats[seat].player.id)
  claim every other, was in old @seats { other == seat or @seats[other].is_away == was.is_away }

  @seats[seat].is_away = is_away
  if @is_ready_to_move_on() { @move_on() }
}

pub fn Game.may_hurry(self, seat: Int, now: Moment) -> Bool {
  claim if result { now - @waiting_since >= 1m }

  // Nobody can hold up the table. After a minute, it's for this player or the house to move it on.
  claim if now - @waiting_since >= 1m and not @is_over and not @seats[seat].is_away {
    result or @hand.seat_to_choose() == seat or @house_time() is not none
  }

  not @is_over
    and not @seats[seat].is_away
    and @hand.seat_to_choose() != seat
    and @house_turn() is none
    and now - @waiting_since >= patience
}

// Folds the player who is keeping everyone waiting, or between hands, deals the next.
pub fn Game.hurry(edit self, seat: Int, now: Moment) {
  claim succeeds == (old self).may_hurry(seat, now)
  claim if fails refusal { identical(refusal, too_soon()) }
  claim if succeeds {
    @is_over or @was_dealt_since(old self) or @hand.turn() != (old @hand).turn()
  }

  claim if succeeds { @moves_only_for(old self, old @seats[seat].player.id) }
  claim if succeeds { @hurries_fairly(old self, old @seats[seat].player.id, now) }

  if not @may_hurry(seat, now) { fail too_soon() }

  slow = @hand.turn() else return @move_on()
  @seats[@hand.seats[slow]].is_away = true
  @hand.choose(slow, :fold)
}

// `hurry` claims this refusal, so that privacy.stet's proof needn't read on into a deal.
fn too_soon() -> calls.CallError {
  calls.invalid("Everyone gets a minute before they're hurried.")
}

// The seat whose turn it is, if that's for the house to take.
fn Game.house_turn(self) -> Int? {
  seat = try @hand.seat_to_choose()
  if @seats[seat].is_played_by_house() { seat } else { none }
}

pub fn Game.house_time(self) -> Moment? { @house_turn().map(_ => @waiting_since + house_pause) }

pub fn Game.take_house_turn(edit self) {
  claim @moves_only_for(old self, house_id)
  claim not old @is_over and not @is_over and @past == old @past

  // A regular goes by what a person in their seat would see, and by their own whim in this hand.
  claim if (old @hand).turn() is some(spot)
      and old @seats[@hand.seats[spot]].player.regular is some(regular)
      and not old @seats[@hand.seats[spot]].has_left {
    seen = (old self).sight(old @hand.seats[spot])
    (was, made) = (old @hand.holdings[spot], @hand.holdings[spot])
    made.stare == (if was.stare is none { regulars.stare(seen, was.whim) } else { was.stare })
      and made.guess?.habit() == regulars.guess(seen)
      and ((old @hand).is_last_one_in(spot) or made.choice == regular.choice(seen))
  }

  seat = @house_turn() else panic("it's only called at house_time")
  spot = @spot_of(seat)
  if @seats[seat].has_left { return @hand.choose(spot, :fold) }
  regular = @seats[seat].player.regular else return @hand.choose(spot, :fold)
  (seen, whim) = (@sight(seat), @hand.holdings[spot].whim)
  if @hand.holdings[spot].stare is none { @hand.holdings[spot].stare = regulars.stare(seen, whim) }
  @guess(seat, regulars.guess(seen))
  @hand.choose(spot, regular.choice(seen))
}
