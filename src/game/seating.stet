// Sitting down and getting up while a game is under way.
part of game

// The seat from which this player can make a move.
pub fn Game.playing_seat(self, player_id: Str) -> Int? {
  seat = try @seat_of(player_id)
  if @hand.has(seat) and not @seats[seat].has_left { seat } else { none }
}

// The seat from which they see the game. Once it's over, that's anyone who was ever dealt in.
pub fn Game.viewing_seat(self, player_id: Str) -> Int? {
  if @is_over { @seat_of(player_id) } else { @playing_seat(player_id) }
}

// Whether the results rank this seat.
fn Game.has_place(self, seat: Int) -> Bool {
  @is_over and if @ran_full_length { @hand.has(seat) } else { not @seats[seat].has_left }
}

// Those who are at the table with no cards, in the order that they sat down.
pub fn Game.waiters(self, seated: [Player]) -> List<Waiter> {
  those_waiting(seated, seated.map(player => @wait_of(player.id)))
}

fn those_waiting(seated: [Player], waits: [Until?]) -> List<Waiter> {
  var waiters = List<Waiter>()
  for index, player in seated {
    if waits[index] is some(until) {
      waiters.push(Waiter { id: player.id, name: player.name, until })
    }
  }

  waiters
}

fn Game.wait_of(self, player_id: Str) -> Until? {
  if @playing_seat(player_id) is not none { return none }
  is_known = @seat_of(player_id) is not none or @is_newcomer(player_id)
  if is_known and not @deals_left.is_empty() { :next_hand } else { :next_game }
}

fn Game.is_newcomer(self, player_id: Str) -> Bool {
  @newcomers.any(player => player.id == player_id)
}

// A game that began before people could come and go has no habits to spare.
fn Game.has_habit_to_spare(self) -> Bool { @seats.size + @newcomers.size < @habits.size }

// Someone who has been dealt in gets their own seat back, with its chips, habit and notes.
pub fn Game.arrive(edit self, player: Player) {
  claim @hand == old @hand and @past == old @past and @habits == old @habits
  claim match (old self).seat_of(player.id) {
    some(seat) => not old @seats[seat].has_left
      or @seats[seat] == Seat { ..old @seats[seat], player, has_left: false, is_away: false }
    none => not (old self).has_habit_to_spare() or @is_newcomer(player.id)
  }

  // Nobody else comes or goes, and nobody's move is made for them.
  claim @comes_and_goes_fairly(old self, player.id, false)
  claim old @is_over or @only_seating_differs(old self)

  seat = @seat_of(player.id) else {
    if not @is_newcomer(player.id) and @has_habit_to_spare() { @newcomers.push(player) }
    return
  }

  was = @seats[seat]
  if was.player.regular != player.regular { panic("a person's id is never a regular's") }
  if was.has_left {
    @seats[seat] = Seat { ..copy was, player, has_left: false, is_away: false }
  }
}

// The house finishes their hand, as it does for someone who sits out.
pub fn Game.leave(edit self, player_id: Str) {
  claim not @is_newcomer(player_id)
  claim if (old self).seat_of(player_id) is some(seat) { @seats[seat].has_left }

  // The host may be the one who asks, so it makes nobody's move for them.
  claim old @is_over or every mover: Text {
    @moves_only_for(old self, mover) and @has_waited_for_all(old self, mover)
  }

  // Nobody else comes or goes.
  claim @comes_and_goes_fairly(old self, player_id, false)
  claim every player in @newcomers { (old @newcomers).has(player) }
  claim every seat, was in old @seats { not was.has_left or @seats[seat].has_left }

  // It moves on only if they were in the hand.
  claim old @is_over or @is_left_to_its_players(old self, player_id, false)
  claim old @is_over
    or @only_seating_differs(old self)
    or @is_over
    or (@has_lost_player_since(old self) and @was_dealt_since(old self))

  seat = @seat_of(player_id) else return @newcomers.retain(player => player.id != player_id)
  if @seats[seat].has_left { return }
  @seats[seat].is_ready = false
  @seats[seat].has_left = true
  if @hand.has(seat) and @is_ready_to_move_on() { @move_on() }
}
