// What the server saves, and the rules that it follows. Rows are held in memory, and each change is
// synced to a log on disk before the reply is sent.
import server/members
import server/private_rows { Private }
import server/saved_state
import server/store
import ../share/house_rules { max_seats }
import ./game/game { Game }
import ./game/player { Player, is_same_name }
import ./roles { Role }

// A form shows the message that follows each `where`.
pub type UserName = Text
  where not it.is_blank() and it.char_count() <= 100, "Enter a name of up to 100 characters."

pub type TableName = Text
  where not it.is_blank() and it.char_count() <= 40, "Name the table in up to 40 characters."

pub data CardTable {
  name: TableName,
  host_id: Text,
  code: Text,  // Whoever has this may take a seat.
  players: List<Player>,
  game_id: Text? = none,  // the latest game, which may be over
} where players.size <= max_seats

pub fn CardTable.has_seat_for(self, player_id: Str) -> Bool {
  @players.any(player => player.id == player_id)
}

fn CardTable.has_host(self) -> Bool {
  @players.any(player => player.id == @host_id and player.regular is none)
}

pub data TableIndexes {
  code: store.Index<Text>,
  host: store.Index<Text>,
  player: store.Index<Text>,
}

pub TableIndexes is store.Indexes<Text, CardTable> {
  fn add_keys(edit self, _id: Text, table: CardTable) {
    claim every id: Text {
      @player.has(id) == ((old @player).has(id) or table.has_seat_for(id))
    }

    @code.add_unique(table.code)
    @host.add(table.host_id)
    for player in table.players { @player.add(player.id) }
  }
}

pub data GameIndexes { house_turn: store.Due }

pub GameIndexes is store.Indexes<Text, Private<Game>> {
  fn add_keys(edit self, _id: Text, stored: Private<Game>) {
    @house_turn.add(stored.read_for_index(@house_turn).house_time())
  }
}

// By id. A game's owner is its table's id.
pub type Games = store.Table<Text, Private<Game>, store.InMemory, GameIndexes>

pub type State {
  // By user id. Others are shown these, and not email addresses.
  pub names: store.Table<Text, UserName> = store.Table(),
  pub tables: store.Table<Text, CardTable, store.InMemory, TableIndexes> = store.Table(),  // by id
  pub games: Games = store.Table(),
}

pub State is store.Tables

pub const database = saved_state.Database<State>.new()

// Users sign in with an email address that they've shown is theirs. Their session is in a cookie.
pub const store_options: saved_state.Options = saved_state.Options {
  members: members.Options {
    token_transport: :cookie,
    names: :confirmed_emails,
    // So that an admin who leaves can be removed by another.
    top_role: Role.admin.rank(),
  },
}

pub State is saved_state.Stored {
  keeps_members = true
  keeps_jobs = true
  staff_role = Role.staff.rank()  // The lowest rank for an export that takes `Staff`.

  // This runs after every change, whichever mutation, job or sign-up made it. If a rule is broken,
  // nothing is saved. Each `keeps_rule` is also proved, for every route and job.
  fn rules(before: State, after: State, edit tx: saved_state.Tx) {
    State { names, tables, games } = after

    only_own_name = names.all_changes(before.names, (member_id, _, _) => member_id == tx.user_id)
    tx.guard_rule(
      "only staff can set someone else's name",
      only_own_name or tx.role >= Role.staff.rank(),
    )

    host_rules(before, after, edit tx)

    is_own_seat = tables.all_changes(before.tables, (_, old_table, new_table) => {
      previous = old_table else return true
      previous.host_id == tx.user_id
        or (new_table is some(table) and only_seat_differs(previous, table, tx.user_id))
    })

    kept_seats =
      tx.keeps_rule("all that a guest can change at a table is their own seat", is_own_seat)
    proved require kept_seats

    has_one_seat = tables.all_new_values(
      before.tables,
      table => table.players.map(player => player.id),
      ids => Set.of(ids).size == ids.size,
    )
    tx.guard_rule("nobody has two seats at a table", has_one_seat)

    seat_rules(before, after, edit tx)

    keeps_game = tables.all_changes(before.tables, (_, old_table, new_table) => {
      was = old_table else return true
      game = opened(before.games.get(was.game_id else return true) else return true)
      if game.is_over { return true }
      new_table is some(table) and table.game_id == was.game_id
    })

    kept_game = tx.keeps_rule("a table keeps its game until it's over", keeps_game)
    proved require kept_game

    tx.guard_rule("a game is played by those at its table", games_follow_tables(before, after))

    game_rules(before, games, edit tx)
    move_rules(before, games, edit tx)
  }

  // A new release also tests these on all the tables and games that it starts with.
  fn invariants(before: State, after: State, edit checks: saved_state.Checks) {
    // A start has no earlier rows, so it tests every table.
    has_host = after.tables.all_changes(before.tables, (_, old_table, new_table) => {
      new_table?.has_host() != false or old_table?.has_host() == false
    })

    kept_host = checks.keeps_rule("a table's host is a person who is seated there", has_host)
    proved require kept_host

    ears_are_true = all_saved(before, after.games, game => game.ears_are_true())
    kept_ears =
      checks.keeps_rule("an ear twitches on exactly the hands that fit its habit", ears_are_true)
    proved require kept_ears

    chips_add_up = all_saved(before, after.games, game => game.chips_add_up())
    kept_chips = checks.keeps_rule("no chip is made or lost", chips_add_up)
    proved require kept_chips
  }
}

// Who comes to host a table.
fn host_rules(before: State, after: State, edit tx: saved_state.Tx) {
  is_own_table = after.tables.all_changes(before.tables, (_, old_table, new_table) => {
    (none, some(table)) = (old_table, new_table) else return true
    table.host_id == tx.user_id
  })

  kept_hosts = tx.keeps_rule("nobody opens a table in someone else's name", is_own_table)
  proved require kept_hosts

  is_handed_on = after.tables.all_changes(before.tables, (_, old_table, new_table) => {
    (some(was), some(table)) = (old_table, new_table) else return true
    table.host_id == was.host_id
      or (was.host_id == tx.user_id and table == CardTable { ..was, host_id: table.host_id })
  })

  kept_handing = tx.keeps_rule("only the host hands a table on, and just as it is", is_handed_on)
  proved require kept_handing
}

// Who sits down, and under what name. A seat that was taken before names had to differ is let be.
fn seat_rules(before: State, after: State, edit tx: saved_state.Tx) {
  sits_down_freely = all_new_seats(before, after, (player, were_seated, dealt_in, _) => {
    (player.id == tx.user_id and player.regular is none)
      or (player.regular is some(regular)
        and player == Player.of(regular).joining_game(were_seated, dealt_in))
  })

  kept_seating = tx.keeps_rule("nobody seats another person", sits_down_freely)
  proved require kept_seating

  keeps_name = all_new_seats(before, after, (player, were_seated, _, _) => {
    were_seated.all(other => other.id != player.id)
  })

  kept_names = tx.keeps_rule("a player keeps their name for as long as their seat", keeps_name)
  proved require kept_names

  has_own_name = all_new_seats(before, after, (player, _, dealt_in, seated) => {
    not is_same_name(player.name, "you")
      and seated.all(other => other.id == player.id or not is_same_name(player.name, other.name))
      and dealt_in.all(other => other.id == player.id or not is_same_name(player.name, other.name))
  })

  kept_apart = tx.keeps_rule("nobody sits down under a name that's taken", has_own_name)
  proved require kept_apart
}

// How a game starts, goes from hand to hand, and ends.
fn game_rules(before: State, games: Games, edit tx: saved_state.Tx) {
  is_started_by_host = games.all_changes(before.games, (_, old_game, new_game) => {
    old_game is not none or is_host_of(before, new_game else return true, tx.user_id)
  })

  kept_starter = tx.keeps_rule("only the host starts a game", is_started_by_host)
  proved require kept_starter

  is_cleared_by_host = games.all_changes(before.games, (_, old_game, new_game) => {
    new_game is not none or is_host_of(before, old_game else return true, tx.user_id)
  })

  tx.guard_rule("only the host clears a game away", is_cleared_by_host)

  starts_fairly = games.all_changes(before.games, (_, old_game, new_game) => {
    (none, some(stored)) = (old_game, new_game) else return true
    opened(stored).is_unplayed()
      and before.tables.get(stored.owner)?.players == opened(stored).players()
  })

  kept_start =
    tx.keeps_rule("a game starts from its first deal, with those at its table", starts_fairly)
  proved require kept_start

  keeps_players = games.all_changes(before.games, (_, old_game, new_game) => {
    (some(stored), some(saved)) = (old_game, new_game) else return true
    saved.owner == stored.owner and opened(saved).keeps_its_players(opened(stored))
  })

  kept_players = tx.keeps_rule("a game keeps its table, and each player their seat", keeps_players)
  proved require kept_players

  deals_to_all = all_moves(before, games, (was, game) => game.deals_to_those_seated(was))
  kept_dealing = tx.keeps_rule("a hand is dealt to just those who have a seat", deals_to_all)
  proved require kept_dealing

  stays_over = all_moves(before, games, (was, game) => not was.is_over or game == was)
  kept_results = tx.keeps_rule("a game that's over never changes", stays_over)
  proved require kept_results

  ends_when_due = games.all_changes(before.games, (_, old_game, new_game) => {
    stored = old_game else return true
    game = opened(new_game else return opened(stored).is_over)
    game.ends_only_when_due(opened(stored), is_host_of(before, stored, tx.user_id))
  })

  kept_end =
    tx.keeps_rule("a game ends after its last hand, with too few, or by the host", ends_when_due)
  proved require kept_end

  is_as_shuffled = all_moves(before, games, (was, game) => game.deals_as_shuffled(was))
  kept_deals = tx.keeps_rule("hands are dealt one at a time, as they were shuffled", is_as_shuffled)
  proved require kept_deals

  keeps_play = all_moves(before, games, (was, game) => game.keeps_what_was_played(was))
  kept_play = tx.keeps_rule("what has been dealt, chosen or stared never changes", keeps_play)
  proved require kept_play

  replaces_named = all_moves(before, games, (was, game) => game.replaces_just_named_habits(was))
  kept_habits =
    tx.keeps_rule("a habit changes when it's been named, at the next deal", replaces_named)
  proved require kept_habits

  judges_truly = all_moves(before, games, (was, game) => game.judges_guesses_truly(was))
  kept_verdicts =
    tx.keeps_rule("a guess is judged truly, and only as its hand is left behind", judges_truly)
  proved require kept_verdicts

  places_fairly = all_moves(before, games, (was, game) => game.gives_places_fairly(was))
  kept_places = tx.keeps_rule("a full game's places go to those in its final hand", places_fairly)
  proved require kept_places
}

// Who may move for whom, and when.
fn move_rules(before: State, games: Games, edit tx: saved_state.Tx) {
  hurries_fairly =
    all_moves(before, games, (was, game) => game.hurries_fairly(was, tx.user_id, tx.now))
  kept_hurrying =
    tx.keeps_rule("only someone who keeps the table waiting is made to sit out", hurries_fairly)
  proved require kept_hurrying

  is_own_move = all_moves(before, games, (was, game) => game.moves_only_for(was, tx.user_id))
  kept_moves =
    tx.keeps_rule("nobody moves for another person, except to fold one who is away", is_own_move)
  proved require kept_moves

  is_in_turn = all_moves(before, games, (was, game) => game.moves_in_turn(was))
  kept_turns =
    tx.keeps_rule("a choice or a stare is made only when it's open to that player", is_in_turn)
  proved require kept_turns

  is_in_order = all_moves(before, games, (was, game) => game.passes_the_opening(was))
  kept_order = tx.keeps_rule("each deal passes the first turn to the next player", is_in_order)
  proved require kept_order

  has_waited = all_moves_by(before, games, tx.user_id, (was, game, is_host) => {
    game.waits_for_everyone(was, tx.user_id, is_host, tx.now)
  })

  kept_waiting =
    tx.keeps_rule("a game moves on when everyone is ready, or has had a minute", has_waited)
  proved require kept_waiting

  keeps_time = all_moves(before, games, (was, game) => game.keeps_time(was, tx.now))
  kept_time = tx.keeps_rule("each wait is timed from its start", keeps_time)
  proved require kept_time

  is_own_coming = all_moves_by(before, games, tx.user_id, (was, game, is_host) => {
    game.comes_and_goes_fairly(was, tx.user_id, is_host)
  })

  kept_coming = tx.keeps_rule("only the host decides that another comes or goes", is_own_coming)
  proved require kept_coming

  is_by_player = all_moves_by(before, games, tx.user_id, (was, game, is_host) => {
    game.is_left_to_its_players(was, tx.user_id, is_host)
  })

  kept_outsiders =
    tx.keeps_rule("only those in a hand play it, or the house on its turn", is_by_player)
  proved require kept_outsiders
}

// Tests each seat that the change adds or edits, with those who were at its table, those who have
// been dealt into a game that's under way there, and those who are at it now.
fn all_new_seats(
  before: State,
  after: State,
  holds: fn(Player, [Player], [Player], [Player]) -> Bool,
) -> Bool {
  after.tables.all_changes(before.tables, (_, old_table, new_table) => {
    table = new_table else return true
    were_seated: List<Player> = old_table?.players else []
    dealt_in = dealt_into(before, old_table?.game_id)
    table.players.all(
      player => were_seated.has(player) or holds(player, were_seated, dealt_in, table.players)
    )
  })
}

fn dealt_into(state: State, game_id: Text?) -> List<Player> {
  stored = state.games.get(game_id else return []) else return []
  if opened(stored).is_over { [] } else { opened(stored).players() }
}

// Tests each game that the change adds or edits.
fn all_saved(before: State, games: Games, holds: fn(Game) -> Bool) -> Bool {
  games.all_changes(before.games, (_, _, new_game) => holds(opened(new_game else return true)))
}

// Tests each game that the change edits, as it was and as it is.
fn all_moves(before: State, games: Games, holds: fn(Game, Game) -> Bool) -> Bool {
  games.all_changes(before.games, (_, old_game, new_game) => {
    holds(opened(old_game else return true), opened(new_game else return true))
  })
}

// The same, with whether this user hosts the game.
fn all_moves_by(
  before: State,
  games: Games,
  user_id: Str,
  holds: fn(Game, Game, Bool) -> Bool,
) -> Bool {
  games.all_changes(before.games, (_, old_game, new_game) => {
    (some(stored), some(saved)) = (old_game, new_game) else return true
    holds(opened(stored), opened(saved), is_host_of(before, stored, user_id))
  })
}

// Either a table or its game may have been changed without the other.
fn games_follow_tables(before: State, after: State) -> Bool {
  after.tables.all_changes(before.tables, (_, _, new_table) => {
    table = new_table else return true
    game = opened(after.games.get(table.game_id else return true) else return false)
    game.is_over or game.is_played_at(table.players)
  })
    and after.games.all_changes(before.games, (_, _, new_game) => {
      stored = new_game else return true
      table = after.tables.get(stored.owner) else return false
      opened(stored).is_over or opened(stored).is_played_at(table.players)
    })
}

fn is_host_of(state: State, game: Private<Game>, user_id: Str) -> Bool {
  state.tables.get(game.owner)?.host_id == user_id
}

fn opened(stored: Private<Game>) -> read Game {
  stored.read(private_rows.read_as(stored.owner)) else never
}

fn only_seat_differs(a: CardTable, b: CardTable, player_id: Str) -> Bool {
  CardTable { ..a, players: a.players.filter(player => player.id != player_id) }
    == CardTable { ..b, players: b.players.filter(player => player.id != player_id) }
}
