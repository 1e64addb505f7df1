// What the server saves, and the rules that it follows. Rows are held in memory, and each change is
// synced to a log on disk before the reply is sent.
part game_rules
part table_rules

import server/members
import server/private_rows { Private }
import server/saved_state
import server/store
import ../share/house_rules { max_seats }
import ./game/game { Game }
import ./game/player { Player, is_same_name }
import ./roles { Role }

// A form shows the message that follows each `where`.
pub type UserName = Text
  where not it.is_blank() and it.char_count() <= 100, "Enter a name of up to 100 characters."

pub type TableName = Text
  where not it.is_blank() and it.char_count() <= 40, "Name the table in up to 40 characters."

pub data CardTable {
  name: TableName,
  host_id: Text,
  code: Text,  // Whoever has this may take a seat.
  players: List<Player>,
  game_id: Text? = none,  // the latest game, which may be over
} where players.size <= max_seats

pub fn CardTable.has_seat_for(self, player_id: Str) -> Bool {
  @players.any(player => player.id == player_id)
}

fn CardTable.has_host(self) -> Bool {
  @players.any(player => player.id == @host_id and player.regular is none)
}

pub data TableIndexes {
  code: store.Index<Text>,
  host: store.Index<Text>,
  player: store.Index<Text>,
}

pub TableIndexes is store.Indexes<Text, CardTable> {
  fn add_keys(edit self, _id: Text, table: CardTable) {
    claim every id: Text {
      @player.has(id) == ((old @player).has(id) or table.has_seat_for(id))
    }

    @code.add_unique(table.code)
    @host.add(table.host_id)
    for player in table.players { @player.add(player.id) }
  }
}

pub data GameIndexes { house_turn: store.Due }

pub GameIndexes is store.Indexes<Text, Private<Game>> {
  fn add_keys(edit self, _id: Text, stored: Private<Game>) {
    @house_turn.add(stored.read_for_index(@house_turn).house_time())
  }
}

// By id. A game's owner is its table's id.
pub type Games = store.Table<Text, Private<Game>, store.InMemory, GameIndexes>

pub type State {
  // By user id. Others are shown these, and not email addresses.
  pub names: store.Table<Text, UserName> = store.Table(),
  pub tables: store.Table<Text, CardTable, store.InMemory, TableIndexes> = store.Table(),  // by id
  pub games: Games = store.Table(),
}

pub State is store.Tables

pub const database = saved_state.Database<State>.new()

// Users sign in with an email address that they've shown is theirs. Their session is in a cookie.
pub const store_options: saved_state.Options = saved_state.Options {
  members: members.Options {
    token_transport: :cookie,
    names: :confirmed_emails,
    // So that an admin who leaves can be removed by another.
    top_role: Role.admin.rank(),
  },
}

pub State is saved_state.Stored {
  keeps_members = true
  keeps_jobs = true
  staff_role = Role.staff.rank()  // The lowest rank for an export that takes `Staff`.

  // This runs after every change, whichever mutation, job or sign-up made it. If a rule is broken,
  // nothing is saved. Each `keeps_rule` is also proved, for every route and job.
  fn rules(before: State, after: State, edit tx: saved_state.Tx) {
    // A new table won't compile until it's listed here.
    State { names, tables, games } = after

    only_own_name = names.all_changes(before.names, (member_id, _, _) => member_id == tx.user_id)
    tx.guard_rule(
      "only staff can set someone else's name",
      only_own_name or tx.role >= Role.staff.rank(),
    )

    // These are in table_rules.stet.
    host_rules(before, after, edit tx)
    seat_rules(before, after, edit tx)
    name_rules(before, after, edit tx)

    // These two tie a table to its game. At least one `proved require` has to stay in this
    // function, since that's what passes the groups' proofs on to each route.
    keeps_game = tables.all_changes(before.tables, (_, old_table, new_table) => {
      was = old_table else return true
      game = opened(before.games.get(was.game_id else return true) else return true)
      if game.is_over { return true }
      new_table is some(table) and table.game_id == was.game_id
    })

    kept_game = tx.keeps_rule("a table keeps its game until it's over", keeps_game)
    proved require kept_game

    tx.guard_rule("a game is played by those at its table", games_follow_tables(before, after))

    // These are in game_rules.stet.
    start_rules(before, games, edit tx)
    player_rules(before, games, edit tx)
    end_rules(before, games, edit tx)
    deal_rules(before, games, edit tx)
    move_rules(before, games, edit tx)
    pace_rules(before, games, edit tx)
  }

  // A new release also tests these on all the tables and games that it starts with.
  fn invariants(before: State, after: State, edit checks: saved_state.Checks) {
    // A start has no earlier rows, so it tests every table.
    has_host = after.tables.all_changes(before.tables, (_, old_table, new_table) => {
      new_table?.has_host() != false or old_table?.has_host() == false
    })

    kept_host = checks.keeps_rule("a table's host is a person who is seated there", has_host)
    proved require kept_host

    ears_are_true = all_saved(before, after.games, game => game.ears_are_true())
    kept_ears =
      checks.keeps_rule("an ear twitches on exactly the hands that fit its habit", ears_are_true)
    proved require kept_ears

    chips_add_up = all_saved(before, after.games, game => game.chips_add_up())
    kept_chips = checks.keeps_rule("no chip is made or lost", chips_add_up)
    proved require kept_chips
  }
}

// Either a table or its game may have been changed without the other.
fn games_follow_tables(before: State, after: State) -> Bool {
  after.tables.all_changes(before.tables, (_, _, new_table) => {
    table = new_table else return true
    game = opened(after.games.get(table.game_id else return true) else return false)
    game.is_over or game.is_played_at(table.players)
  })
    and after.games.all_changes(before.games, (_, _, new_game) => {
      stored = new_game else return true
      table = after.tables.get(stored.owner) else return false
      opened(stored).is_over or opened(stored).is_played_at(table.players)
    })
}

// Tests each game that the change adds or edits.
fn all_saved(before: State, games: Games, holds: fn(Game) -> Bool) -> Bool {
  games.all_changes(before.games, (_, _, new_game) => holds(opened(new_game else return true)))
}

fn opened(stored: Private<Game>) -> read Game {
  stored.read(private_rows.read_as(stored.owner)) else never
}
