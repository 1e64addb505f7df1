// How a game may change. `State.rules` runs these after every change, and game/fair_play.stet
// spells out each one that looks inside a game.
part of state

// How a game starts.
fn start_rules(before: State, games: Games, edit tx: saved_state.Tx) {
  is_started_by_host = games.all_changes(before.games, (_, old_game, new_game) => {
    (none, some(saved)) = (old_game, new_game) else return true
    is_host_of(before, saved.owner, tx.user_id)
  })

  kept_starter = tx.keeps_rule("only the host starts a game", is_started_by_host)
  proved require kept_starter

  starts_fairly = games.all_changes(before.games, (_, old_game, new_game) => {
    (none, some(stored)) = (old_game, new_game) else return true
    opened(stored).is_unplayed()
      and before.tables.get(stored.owner)?.players == opened(stored).players()
  })

  kept_start =
    tx.keeps_rule("a game starts from its first deal, with those at its table", starts_fairly)
  proved require kept_start
}

// Who is in a game.
fn player_rules(before: State, games: Games, edit tx: saved_state.Tx) {
  keeps_players = games.all_changes(before.games, (_, old_game, new_game) => {
    (some(stored), some(saved)) = (old_game, new_game) else return true
    saved.owner == stored.owner and opened(saved).keeps_its_players(opened(stored))
  })

  kept_players = tx.keeps_rule("a game keeps its table, and each player their seat", keeps_players)
  proved require kept_players

  deals_to_all = all_moves(before, games, (was, game, _) => game.deals_to_those_seated(was))
  kept_dealing = tx.keeps_rule("a hand is dealt to just those who have a seat", deals_to_all)
  proved require kept_dealing

  is_own_coming = all_moves(before, games, (was, game, table_id) => {
    game.comes_and_goes_fairly(was, tx.user_id, is_host_of(before, table_id, tx.user_id))
  })

  kept_coming = tx.keeps_rule("only the host decides that another comes or goes", is_own_coming)
  proved require kept_coming
}

// How a game ends, and what is left of it.
fn end_rules(before: State, games: Games, edit tx: saved_state.Tx) {
  is_cleared_by_host = games.all_changes(before.games, (_, old_game, new_game) => {
    (some(stored), none) = (old_game, new_game) else return true
    is_host_of(before, stored.owner, tx.user_id)
  })

  tx.guard_rule("only the host clears a game away", is_cleared_by_host)

  stays_over = all_moves(before, games, (was, game, _) => not was.is_over or game == was)
  kept_results = tx.keeps_rule("a game that's over never changes", stays_over)
  proved require kept_results

  ends_when_due = games.all_changes(before.games, (_, old_game, new_game) => {
    stored = old_game else return true
    game = opened(new_game else return opened(stored).is_over)
    game.ends_only_when_due(opened(stored), is_host_of(before, stored.owner, tx.user_id))
  })

  kept_end =
    tx.keeps_rule("a game ends after its last hand, with too few, or by the host", ends_when_due)
  proved require kept_end

  places_fairly = all_moves(before, games, (was, game, _) => game.gives_places_fairly(was))
  kept_places = tx.keeps_rule("a full game's places go to those in its final hand", places_fairly)
  proved require kept_places
}

// What a deal does, and what it leaves alone.
fn deal_rules(before: State, games: Games, edit tx: saved_state.Tx) {
  is_as_shuffled = all_moves(before, games, (was, game, _) => game.deals_as_shuffled(was))
  kept_deals = tx.keeps_rule("hands are dealt one at a time, as they were shuffled", is_as_shuffled)
  proved require kept_deals

  keeps_play = all_moves(before, games, (was, game, _) => game.keeps_what_was_played(was))
  kept_play = tx.keeps_rule("what has been dealt, chosen or stared never changes", keeps_play)
  proved require kept_play

  replaces_named = all_moves(before, games, (was, game, _) => game.replaces_just_named_habits(was))
  kept_habits =
    tx.keeps_rule("a habit changes when it's been named, at the next deal", replaces_named)
  proved require kept_habits

  judges_truly = all_moves(before, games, (was, game, _) => game.judges_guesses_truly(was))
  kept_verdicts =
    tx.keeps_rule("a guess is judged truly, and only as its hand is left behind", judges_truly)
  proved require kept_verdicts
}

// Who may move for whom, and in what order.
fn move_rules(before: State, games: Games, edit tx: saved_state.Tx) {
  is_own_move = all_moves(before, games, (was, game, _) => game.moves_only_for(was, tx.user_id))
  kept_moves =
    tx.keeps_rule("nobody moves for another person, except to fold one who is away", is_own_move)
  proved require kept_moves

  is_in_turn = all_moves(before, games, (was, game, _) => game.moves_in_turn(was))
  kept_turns =
    tx.keeps_rule("a choice or a stare is made only when it's open to that player", is_in_turn)
  proved require kept_turns

  is_in_order = all_moves(before, games, (was, game, _) => game.passes_the_opening(was))
  kept_order = tx.keeps_rule("each deal passes the first turn to the next player", is_in_order)
  proved require kept_order

  is_by_player = all_moves(before, games, (was, game, table_id) => {
    game.is_left_to_its_players(was, tx.user_id, is_host_of(before, table_id, tx.user_id))
  })

  kept_outsiders =
    tx.keeps_rule("only those in a hand play it, or the house on its turn", is_by_player)
  proved require kept_outsiders
}

// How long the table waits for someone.
fn pace_rules(before: State, games: Games, edit tx: saved_state.Tx) {
  hurries_fairly =
    all_moves(before, games, (was, game, _) => game.hurries_fairly(was, tx.user_id, tx.now))
  kept_hurrying =
    tx.keeps_rule("only someone who keeps the table waiting is made to sit out", hurries_fairly)
  proved require kept_hurrying

  has_waited = all_moves(before, games, (was, game, table_id) => {
    game.waits_for_everyone(was, tx.user_id, is_host_of(before, table_id, tx.user_id), tx.now)
  })

  kept_waiting =
    tx.keeps_rule("a game moves on when everyone is ready, or has had a minute", has_waited)
  proved require kept_waiting

  keeps_time = all_moves(before, games, (was, game, _) => game.keeps_time(was, tx.now))
  kept_time = tx.keeps_rule("each wait is timed from its start", keeps_time)
  proved require kept_time
}

// Tests each game that the change edits, as it was and as it is, with its table's id.
fn all_moves(before: State, games: Games, holds: fn(Game, Game, Str) -> Bool) -> Bool {
  games.all_changes(before.games, (_, old_game, new_game) => {
    (some(stored), some(saved)) = (old_game, new_game) else return true
    holds(opened(stored), opened(saved), stored.owner)
  })
}

fn is_host_of(state: State, table_id: Str, user_id: Str) -> Bool {
  state.tables.get(table_id)?.host_id == user_id
}
