// Opening and closing a table, and seeing who is at it.
import calls
import server/backend { After, Tx, User }
import ../share/progress { Progress, Until }
import ./access
import ./account
import ./invite_code
import ./game/player { Player }
import ./state { CardTable, State }

pub type TableName = state.TableName

pub type Status = between_games | waiting(Until) | playing(hand: Int, of: Int) | my_turn

pub data ListedTable { key id: Text, name: Text, players: List<Text>, status: Status }

pub data Guest {
  key id: Text,
  name: Text,
  seat: Int,  // in the game under way, or else in the next
  is_host: Bool,
  is_me: Bool,
  is_regular: Bool,
}

pub data Lobby {
  id: Text,
  name: Text,
  code: Text,
  is_host: Bool,
  progress: Progress?,  // none between games
  guests: List<Guest>,
}

const max_hosted = 20

export query mine(user: User, db: State) -> List<ListedTable> {
  access.tables(db, user).map(((id, table)) => ListedTable {
    id,
    name: table.name,
    players: table.players.map(player => player.name),
    status: status_of(db, user, table),
  })
}

pub fn status_of(db: State, user: User, table: CardTable) -> Status {
  progress = access.progress(db, table) else return :between_games
  if progress.wait_of(user.id) is some(until) { return :waiting(until) }
  sight = access.sight(db, user, progress.hand_id.game_id) else panic("they aren't waiting")
  if sight.hand.turn == sight.me { :my_turn } else { :playing(sight.hand.number, sight.length) }
}

export query lobby(user: User, db: State, table_id: Text) -> Lobby {
  table = access.table(db, user, table_id)
  Lobby {
    id: table_id,
    name: table.name,
    code: invite_code.hyphenated(table.code),
    is_host: access.is_host(user, table),
    progress: access.progress(db, table),
    guests: guests(user, table, access.dealt_in(db, table)),
  }
}

fn guests(user: User, table: CardTable, dealt_in: [Player]) -> List<Guest> {
  // A game keeps a leaver's seat, and adds newcomers' at the end.
  by_seat = dealt_in + table.players.filter(player => dealt_in.all(other => other.id != player.id))
  table.players.map(player => Guest {
    id: player.id,
    name: player.name,
    seat: by_seat.find_where(other => other.id == player.id) else panic("everyone is listed"),
    is_host: player.id == table.host_id,
    is_me: player.id == user.id,
    is_regular: player.regular is not none,
  })
}

// Returns the new table's id.
export mutation open(_: User, name: TableName) -> After<Opening, Text> {
  After(Opening { name, code: invite_code.random() })
}

data Opening { name: TableName, code: Text }

Opening is backend.Change {
  fn save(self, user: User, edit db: State, edit tx: Tx) -> Text {
    if not may_host_another(db, user.id) {
      fail calls.invalid("You already host {max_hosted} tables. Close one to make room.")
    }

    id = tx.new_id()
    host = Player { id: user.id, name: account.name_of(db, user.id) }.joining([])
    db.tables.insert(id, CardTable { name: @name, host_id: user.id, code: @code, players: [host] })
    id
  }
}

fn may_host_another(db: State, user_id: Str) -> Bool {
  db.tables.count_by(it => it.host, user_id) < max_hosted
}

// Makes another person the host, and the user a guest.
export mutation hand_over(user: User, edit db: State, table_id: Text, player_id: Text) {
  table = access.hosted_table(db, user, table_id)
  heir = table.players.first_where(player => player.id == player_id)
    else fail calls.not_found("They don't have a seat at this table.")
  if heir.regular is not none { fail calls.invalid("A regular can't host a table.") }
  if heir.id == table.host_id { fail calls.invalid("You're already the host.") }
  if not may_host_another(db, heir.id) {
    fail calls.invalid("{heir.name} already hosts {max_hosted} tables.")
  }

  db.tables.put(table_id, CardTable { ..table, host_id: heir.id })
}

export mutation close(user: User, edit db: State, table_id: Text) {
  table = access.hosted_table(db, user, table_id)
  if access.is_in_play(db, table) {
    fail calls.invalid("End the game before you close the table.")
  }

  if table.game_id is some(game_id) { db.games.remove(game_id) }
  db.tables.remove(table_id)
}
