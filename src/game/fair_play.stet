// What has to be true of every game that's saved, and of every change to one. State.rules asks
// these, so they also hold for any move that's added later.
part of game

pub fn Game.ears_are_true(self) -> Bool {
  @hand.order().all(seat => {
    holding = @hand.holdings[seat]
    holding.twitches == @habits[seat].fits(holding.cards)
  })
}

pub fn Game.chips_add_up(self) -> Bool {
  in_pot = if @hand.is_over() { 0 } else { @hand.pot() }
  @chips().sum() + in_pot == starting_chips * @seats.size
}

// The hand that was being played in `before`, as it is now.
fn Game.same_hand_as(self, before: Game) -> read Hand { @past.get(before.past.size) else @hand }

pub fn Game.keeps_what_was_played(self, before: Game) -> Bool {
  if @past.size < before.past.size or @past[..before.past.size] != before.past { return false }
  hand = @same_hand_as(before)
  before.hand.order().all(seat => {
    (was, now) = (before.hand.holdings[seat], hand.holdings[seat])
    now.cards == was.cards
      and now.twitches == was.twitches
      and (was.choice is none or now.choice == was.choice)
      and (was.stare is none or now.stare == was.stare)
  })
}

pub fn Game.replaces_just_named_habits(self, before: Game) -> Bool {
  was_dealt = @was_dealt_since(before)
  before.hand.order().all(seat => {
    was_named = before.hand.holdings[seat].guess == some(:sealed(before.habits[seat]))
    (@habits[seat] != before.habits[seat]) == (was_dealt and was_named)
  })
}

// The end reveals every habit, so it comes only between hands, and early only if the host says so.
pub fn Game.ends_only_when_due(self, before: Game, is_by_host: Bool) -> Bool {
  if before.is_over or not @is_over { return true }
  before.hand.is_over()
    and not @was_dealt_since(before)
    and (is_by_host or before.deals_left.is_empty())
}

// Hands are dealt one at a time, from the shuffle that the game began with. So nobody can bring the
// end nearer by dropping some.
pub fn Game.deals_as_shuffled(self, before: Game) -> Bool {
  if not @was_dealt_since(before) {
    return if @is_over { @deals_left.is_empty() } else { @deals_left == before.deals_left }
  }

  draws = before.deals_left.first() else return false
  before.hand.is_over()
    and @past.size == before.past.size + 1
    and @deals_left == before.deals_left[1..]
    and every seat, holding in @hand.holdings { holding.cards == draws[seat].cards }
}

fn Game.was_dealt_since(self, before: Game) -> Bool { @past.size > before.past.size }

// Whether the change leaves every other person's moves to them. Someone who sits out may be folded.
pub fn Game.moves_only_for(self, before: Game, player_id: Str, now: Moment) -> Bool {
  hand = @same_hand_as(before)
  before.hand.order().all(seat => {
    (was, is_away) = (before.seats[seat], @seats[seat].is_away)
    if was.player.id == player_id or was.player.regular is not none { return true }

    (old_moves, moves) = (before.hand.holdings[seat], hand.holdings[seat])
    (is_away == was.is_away or (is_away and now - before.waiting_since >= patience))
      and (moves.choice == old_moves.choice or is_away)
      and moves.stare == old_moves.stare
      and moves.guess?.habit() == old_moves.guess?.habit()
  })
}
