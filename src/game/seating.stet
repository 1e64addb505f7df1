// Sitting down and getting up while a game is under way.
part of game

// The seat from which this player can make a move.
pub fn Game.playing_seat(self, player_id: Str) -> Int? {
  seat = try @seat_of(player_id)
  if @hand.has(seat) { seat } else { none }
}

// Those who are at the table with no cards, in the order that they sat down.
pub fn Game.waiters(self, seated: [Player]) -> List<Waiter> {
  seated.filter_map(player => {
    if @playing_seat(player.id) is not none { return none }
    is_due = @is_newcomer(player.id) and not @deals_left.is_empty()
    Waiter { id: player.id, name: player.name, until: if is_due { :next_hand } else { :next_game } }
  })
}

fn Game.is_newcomer(self, player_id: Str) -> Bool {
  @newcomers.any(player => player.id == player_id)
}

// A game that began before people could come and go has no habits to spare.
fn Game.has_habit_to_spare(self) -> Bool { @seats.size + @newcomers.size < @habits.size }

pub fn Game.arrive(edit self, player: Player) {
  is_known = @seat_of(player.id) is not none or @is_newcomer(player.id)
  if not is_known and @has_habit_to_spare() { @newcomers.push(player) }
}

pub fn Game.leave(edit self, player_id: Str) { @newcomers.retain(player => player.id != player_id) }
