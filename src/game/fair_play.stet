// What has to be true of every game that's saved, and of every change to one. State.rules asks
// these, and is proved of every route, so they also hold for any move that's added later.
part of game

pub fn Game.ears_are_true(self) -> Bool {
  every spot, holding in @hand.holdings {
    holding.twitches == @habits[@hand.seats[spot]].fits(holding.cards)
  }
}

pub fn Game.chips_add_up(self) -> Bool {
  in_pot = if @hand.is_over() { 0 } else { @hand.pot() }
  @chips().sum() + in_pot == starting_chips * @seats.size
}

pub fn Game.is_unplayed(self) -> Bool {
  not @is_over
    and @past.is_empty()
    and @newcomers.is_empty()
    and @hand.holdings.all(is_untouched)
    and every seat in 0..@seats.size { @hand.has(seat) }
}

// Whether those in a game that's under way, or waiting to join it, are those at its table.
pub fn Game.is_played_at(self, seated: [Player]) -> Bool {
  present = @seats.filter(seat => not seat.has_left).map(seat => seat.player) + @newcomers
  present.all(player => seated.has(player)) and seated.all(player => {
    present.has(player) or (@seat_of(player.id) is none and not @has_habit_to_spare())
  })
}

// A seat stays its player's, or they'd see their own ears. A new one brings its chips, so it's only
// added at a deal, for someone who was waiting and has none.
pub fn Game.keeps_its_players(self, before: Game) -> Bool {
  added: List<Player> = if @was_dealt_since(before) { before.newcomers } else { [] }
  @seats.size == before.seats.size + added.size
    and (every seat, was in before.seats { @seats[seat].keeps_player_of(was) })
    and (every index, player in added { @seats[before.seats.size + index] == Seat { player } })
    and every seat in before.seats.size..@seats.size {
      every earlier in 0..seat { @seats[earlier].player.id != @seats[seat].player.id }
    }
}

// Whoever comes back has the name that the table gives them, which State.rules also asks about.
fn Seat.keeps_player_of(self, was: Seat) -> Bool {
  @player == was.player
    or (was.has_left
      and not @has_left
      and Player { ..@player, name: was.player.name } == was.player)
}

pub fn Game.deals_to_those_seated(self, before: Game) -> Bool {
  if not @was_dealt_since(before) { return true }
  @hand.seats.size >= 2 and every seat, sitter in @seats { @hand.has(seat) != sitter.has_left }
}

// Each person comes and goes for themselves, but the host seats the regulars and can remove anyone.
pub fn Game.comes_and_goes_fairly(self, before: Game, player_id: Str, is_by_host: Bool) -> Bool {
  arrives_freely = @newcomers.all(player => {
    before.newcomers.has(player) or may_seat(player, player_id, is_by_host)
  })

  waits_on = before.newcomers.all(player => player.id == player_id or @newcomers.has(player))
  arrives_freely
    and (is_by_host or @was_dealt_since(before) or waits_on)
    and every seat, was in before.seats {
      @seats[seat].has_left == was.has_left
        or may_seat(was.player, player_id, is_by_host)
        or (is_by_host and @seats[seat].has_left)
    }
}

fn may_seat(player: Player, player_id: Str, is_by_host: Bool) -> Bool {
  player.id == player_id or (is_by_host and player.regular is not none)
}

// The rules that each change in access.stet is proved to keep, on the way to `State.rules`.
pub spec fn Game.is_fair_change(
  self,
  before: Game,
  player_id: Str,
  is_by_host: Bool,
  now: Moment,
) -> Bool {
  @follows_fairly_from(before)
    and @keeps_time(before, now)
    and @hurries_fairly(before, player_id, now)
    and @moves_only_for(before, player_id)
    and @waits_for_everyone(before, player_id, is_by_host, now)
    and @comes_and_goes_fairly(before, player_id, is_by_host)
    and @is_left_to_its_players(before, player_id, is_by_host)
}

// The rules of play that don't depend on who makes the change.
pub spec fn Game.follows_fairly_from(self, before: Game) -> Bool {
  @keeps_its_players(before)
    and @deals_to_those_seated(before)
    and @keeps_what_was_played(before)
    and @replaces_just_named_habits(before)
    and @judges_guesses_truly(before)
    and @deals_as_shuffled(before)
    and @moves_in_turn(before)
    and @passes_the_opening(before)
}

// The hand that was being played in `before`, as it is now.
fn Game.same_hand_as(self, before: Game) -> read Hand { @past.get(before.past.size) else @hand }

pub fn Game.keeps_what_was_played(self, before: Game) -> Bool {
  if @past.size < before.past.size or @past[..before.past.size] != before.past { return false }
  hand = @same_hand_as(before)
  hand.seats == before.hand.seats and every spot, was in before.hand.holdings {
    now = hand.holdings[spot]
    now.cards == was.cards
      and now.twitches == was.twitches
      and now.whim == was.whim
      and (was.choice is none or now.choice == was.choice)
      and (was.stare is none or now.stare == was.stare)
  }
}

pub fn Game.replaces_just_named_habits(self, before: Game) -> Bool {
  was_dealt = @was_dealt_since(before)
  @habits.size == before.habits.size and every seat, was in before.habits {
    (@habits[seat] != was) == (was_dealt and before.guess_of(seat) == some(:sealed(was)))
  }
}

fn Game.guess_of(self, seat: Int) -> Guess? { @hand.holdings[try @hand.spot_of(seat)].guess }

// A verdict is shown to the table, so a guess stays sealed for as long as its habit is active.
pub fn Game.judges_guesses_truly(self, before: Game) -> Bool {
  hand = @same_hand_as(before)
  every spot, was in before.hand.holdings {
    guess = hand.holdings[spot].guess
    if @is_over or @was_dealt_since(before) {
      guess == true_verdict(was.guess, before.habits[before.hand.seats[spot]])
    } else {
      guess is none | some(:sealed(_))
    }
  }
}

fn true_verdict(guess: Guess?, habit: Habit) -> Guess? {
  named = try guess?.habit()
  if named == habit { :right(named) } else { :wrong(named) }
}

// The end reveals every habit, so it comes only between hands, and early only if the host says so
// or nobody has a rival left.
pub fn Game.ends_only_when_due(self, before: Game, is_by_host: Bool) -> Bool {
  if before.is_over or not @is_over { return true }
  before.hand.is_over()
    and not @was_dealt_since(before)
    and (is_by_host or before.deals_left.is_empty() or not @has_two_players())
}

// The final deal settles who gets a place, so that nobody can be put out of the results after it,
// or slip into them. If a game ends sooner, the places go to those who are still there.
pub fn Game.gives_places_fairly(self, before: Game) -> Bool {
  if before.is_over or not @is_over { return true }
  every seat, sitter in @seats {
    @has_place(seat)
      == if before.deals_left.is_empty() { before.hand.has(seat) } else { not sitter.has_left }
  }
}

fn Game.has_two_players(self) -> Bool {
  @seats.count(seat => not seat.has_left) + @newcomers.size >= 2
}

// Hands are dealt one at a time, from the shuffle that the game began with. So nobody can bring the
// end nearer by dropping some. A new habit comes from the shuffle too, since one that followed from
// the old would be known to the whole table.
pub fn Game.deals_as_shuffled(self, before: Game) -> Bool {
  if not @was_dealt_since(before) {
    return if @is_over { @deals_left.is_empty() } else { @deals_left == before.deals_left }
  }

  draws = before.deals_left.first() else return false
  before.hand.is_over()
    and @past.size == before.past.size + 1
    and @deals_left == before.deals_left[1..]
    and (every spot, holding in @hand.holdings {
      holding.cards == draws[spot].cards and holding.whim == draws[spot].whim
    })
    and every spot, seat in before.hand.seats {
      (habit, was) = (@habits[seat], before.habits[seat])
      habit == was or habit == draws[spot].habit_after(was)
    }
}

fn Game.was_dealt_since(self, before: Game) -> Bool { @past.size > before.past.size }

// Someone with no cards can only come or go. As the host they can also end the game, or bring on a
// deal by removing a player.
pub fn Game.is_left_to_its_players(self, before: Game, player_id: Str, is_by_host: Bool) -> Bool {
  before.is_open_to(player_id)
    or @only_seating_differs(before)
    or (is_by_host and (@is_over or (@has_lost_player_since(before) and @was_dealt_since(before))))
}

// The house acts only on a turn that's its to take. So it never deals.
fn Game.is_open_to(self, player_id: Str) -> Bool {
  (any seat, sitter in @seats {
    sitter.player.id == player_id and @hand.has(seat) and not sitter.has_left
  })
    or (player_id == house_id
      and @hand.seat_to_choose() is some(seat)
      and @seats[seat].is_played_by_house())
}

fn Game.has_lost_player_since(self, before: Game) -> Bool {
  any seat, was in before.seats {
    @is_gone_from(seat) and not was.has_left and before.hand.has(seat)
  }
}

fn Game.only_seating_differs(self, before: Game) -> Bool {
  not @is_over
    and not @was_dealt_since(before)
    and @hand == before.hand
    and every seat, was in before.seats {
      @seats[seat] == was or @seats[seat].has_left != was.has_left
    }
}

// Whether the change leaves every other player's moves, readiness and notes to them. Someone who
// sits out or has left may be folded, and the house takes the regulars' turns.
pub fn Game.moves_only_for(self, before: Game, player_id: Str) -> Bool {
  if @was_dealt_since(before) and not @hand.holdings.all(is_untouched) { return false }
  every seat, was in before.seats {
    was.player.id == player_id
      or (@keeps_seat_of(seat, before)
        and (@keeps_moves_of(seat, before)
          or (player_id == house_id
            and was.player.regular is not none
            and not was.has_left
            and before.hand.seat_to_choose() == seat)))
  }
}

fn is_untouched(holding: Holding) -> Bool {
  holding.choice is none and holding.stare is none and holding.guess is none
}

// A deal clears a player's readiness, and their notes on each habit that it replaces. Someone who
// has left isn't ready.
fn Game.keeps_seat_of(self, seat: Int, before: Game) -> Bool {
  (was, is_now) = (before.seats[seat], @seats[seat])
  if not @was_dealt_since(before) {
    return (is_now.is_ready == was.is_ready or (is_now.has_left and not is_now.is_ready))
      and is_now.crossed_out == was.crossed_out
  }

  not is_now.is_ready
    and is_now.crossed_out == on_unchanged_habits(was.crossed_out, before.habits, @habits)
}

fn on_unchanged_habits(marks: [Mark], before: [Habit], after: [Habit]) -> List<Mark> {
  marks.filter(mark => before.get(mark.subject) == after.get(mark.subject))
}

// Someone who sits out stays in only as the last one in, which wins them the pot.
fn Game.keeps_moves_of(self, seat: Int, before: Game) -> Bool {
  spot = before.hand.spot_of(seat) else return true
  (was, moves) = (before.hand.holdings[spot], @same_hand_as(before).holdings[spot])
  others_folded = every other, holding in before.hand.holdings {
    other == spot or holding.choice == some(:fold)
  }

  is_folded = (@seats[seat].is_away or @seats[seat].has_left)
    and moves.choice == some(if others_folded { Choice.stay } else { Choice.fold })
  (moves.choice == was.choice or is_folded)
    and moves.stare == was.stare
    and moves.guess?.habit() == was.guess?.habit()
}

// Each player says whether they're sitting out, unless their turn has lasted a minute or they've
// just come back.
pub fn Game.hurries_fairly(self, before: Game, player_id: Str, now: Moment) -> Bool {
  every seat, was in before.seats {
    was.player.id == player_id
      or @seats[seat].is_away == was.is_away
      or (was.has_left and not @seats[seat].has_left and not @seats[seat].is_away)
      or (@seats[seat].is_away
        and before.hand.seat_to_choose() == seat
        and now - before.waiting_since >= patience)
  }
}

// A choice is made on its seat's turn, and a stare is at a rival whose cards are still face down.
pub fn Game.moves_in_turn(self, before: Game) -> Bool {
  hand = @same_hand_as(before)
  every spot, was in before.hand.holdings {
    (moves, seat) = (hand.holdings[spot], before.hand.seats[spot])
    (moves.choice == was.choice or before.hand.turn() == spot)
      and (moves.stare == was.stare or (moves.stare?.target != seat and not before.hand.is_over()))
  }
}

// Choosing last is an advantage, so each deal passes the first turn to the next who is dealt in.
pub fn Game.passes_the_opening(self, before: Game) -> Bool {
  (was, now) = (before.hand.seats[before.hand.opener], @hand.seats[@hand.opener])
  is_next = @hand.seats.all(seat => (now <= was, now) <= (seat <= was, seat))
  @same_hand_as(before).opener == before.hand.opener and (not @was_dealt_since(before) or is_next)
}

// Short of the host's ending the game, it moves on only when nobody else is still looking at the
// last hand, or they've had their minute.
pub fn Game.waits_for_everyone(
  self,
  before: Game,
  player_id: Str,
  is_by_host: Bool,
  now: Moment,
) -> Bool {
  (is_by_host and not @was_dealt_since(before))
    or now - before.waiting_since >= patience
    or @has_waited_for_all(before, player_id)
}

fn Game.has_waited_for_all(self, before: Game, player_id: Str) -> Bool {
  has_moved_on = @was_dealt_since(before) or @is_over
  not has_moved_on or every seat, was in before.seats {
    was.player.id == player_id
      or was.is_ready
      or was.is_away
      or was.player.regular is not none
      or @is_gone_from(seat)
      or not before.hand.has(seat)
  }
}

fn Game.is_gone_from(self, seat: Int) -> Bool { @seats.get(seat)?.has_left == true }

// That minute starts when the turn passes or a hand is dealt, and at no other time.
pub fn Game.keeps_time(self, before: Game, now: Moment) -> Bool {
  is_new_wait = @was_dealt_since(before) or @hand.turn() != before.hand.turn()
  @waiting_since == if is_new_wait { now } else { before.waiting_since }
}
