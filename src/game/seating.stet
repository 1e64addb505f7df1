// Sitting down and getting up while a game is under way.
part of game

// The seat from which this player can make a move.
pub fn Game.playing_seat(self, player_id: Str) -> Int? {
  seat = try @seat_of(player_id)
  if @hand.has(seat) and not @seats[seat].has_left { seat } else { none }
}

// The seat from which they see the game. Once it's over, that's anyone who was ever dealt in.
pub fn Game.viewing_seat(self, player_id: Str) -> Int? {
  if @is_over { @seat_of(player_id) } else { @playing_seat(player_id) }
}

// Those who are at the table with no cards, in the order that they sat down.
pub fn Game.waiters(self, seated: [Player]) -> List<Waiter> {
  seated.filter_map(player => {
    if @playing_seat(player.id) is not none { return none }
    is_known = @seat_of(player.id) is not none or @is_newcomer(player.id)
    is_due = is_known and not @deals_left.is_empty()
    Waiter { id: player.id, name: player.name, until: if is_due { :next_hand } else { :next_game } }
  })
}

fn Game.is_newcomer(self, player_id: Str) -> Bool {
  @newcomers.any(player => player.id == player_id)
}

// A game that began before people could come and go has no habits to spare.
fn Game.has_habit_to_spare(self) -> Bool { @seats.size + @newcomers.size < @habits.size }

// Someone who has been dealt in gets their own seat back, with its chips, habit and notes.
pub fn Game.arrive(edit self, player: Player) {
  seat = @seat_of(player.id) else {
    if not @is_newcomer(player.id) and @has_habit_to_spare() { @newcomers.push(player) }
    return
  }

  was = @seats[seat]
  if was.player.regular != player.regular { panic("a person's id is never a regular's") }
  if was.has_left {
    @seats[seat] = Seat { ..copy was, player, has_left: false, is_away: false }
  }
}

// The house finishes their hand, as it does for someone who sits out.
pub fn Game.leave(edit self, player_id: Str) {
  seat = @seat_of(player_id) else return @newcomers.retain(player => player.id != player_id)
  if @seats[seat].has_left { return }
  @seats[seat].is_ready = false
  @seats[seat].has_left = true
  if @hand.has(seat) { @move_on_if_ready() }
}
