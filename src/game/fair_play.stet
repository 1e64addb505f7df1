// What has to be true of every game that's saved, and of every change to one. State.rules asks
// these, so they also hold for any move that's added later.
part of game

pub fn Game.ears_are_true(self) -> Bool {
  @hand.order().all(seat => {
    holding = @hand.holdings[seat]
    holding.twitches == @habits[seat].fits(holding.cards)
  })
}

pub fn Game.chips_add_up(self) -> Bool {
  in_pot = if @hand.is_over() { 0 } else { @hand.pot() }
  @chips().sum() + in_pot == starting_chips * @seats.size
}

// The hand that was being played in `before`, as it is now.
fn Game.same_hand_as(self, before: Game) -> read Hand { @past.get(before.past.size) else @hand }

pub fn Game.keeps_what_was_played(self, before: Game) -> Bool {
  if @past.size < before.past.size or @past[..before.past.size] != before.past { return false }
  hand = @same_hand_as(before)
  before.hand.order().all(seat => {
    (was, now) = (before.hand.holdings[seat], hand.holdings[seat])
    now.cards == was.cards
      and now.twitches == was.twitches
      and (was.choice is none or now.choice == was.choice)
      and (was.stare is none or now.stare == was.stare)
  })
}

pub fn Game.replaces_just_named_habits(self, before: Game) -> Bool {
  was_dealt = @past.size > before.past.size
  before.hand.order().all(seat => {
    was_named = before.hand.holdings[seat].guess == some(:sealed(before.habits[seat]))
    (@habits[seat] != before.habits[seat]) == (was_dealt and was_named)
  })
}

// Whether the change leaves every other person's moves to them. Someone who sits out may be folded.
pub fn Game.moves_only_for(self, before: Game, player_id: Str, now: Moment) -> Bool {
  hand = @same_hand_as(before)
  before.hand.order().all(seat => {
    (was, is_away) = (before.seats[seat], @seats[seat].is_away)
    if was.player.id == player_id or was.player.regular is not none { return true }

    (old_moves, moves) = (before.hand.holdings[seat], hand.holdings[seat])
    (is_away == was.is_away or (is_away and now - before.waiting_since >= patience))
      and (moves.choice == old_moves.choice or is_away)
      and moves.stare == old_moves.stare
      and moves.guess?.habit() == old_moves.guess?.habit()
  })
}
