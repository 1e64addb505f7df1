// Taking a seat at a table, and giving one up.
import calls
import server/backend { After, Tx, User }
import ../share/house_rules { max_seats }
import ./access
import ./account
import ./game/regulars { Regular }
import ./invite_code
import ./game/player { Player }
import ./state { CardTable, State }

// What someone who has the code may know before they sit down.
pub data Invitation { table_name: Text, players: List<Text> }

export query invitation(_: User, db: State, code: Text) -> Invitation {
  (_, table) = access.invited_table(db, code)
  Invitation { table_name: table.name, players: table.players.map(player => player.name) }
}

// The old code stops working, and everyone keeps their seat.
export mutation change_invitation(_: User, table_id: Text) -> After<NewInvitation, ()> {
  After(NewInvitation { table_id, code: invite_code.random() })
}

pub data NewInvitation { table_id: Text, code: Text }

pub NewInvitation is backend.Change {
  fn save(self, user: User, edit db: State, edit _tx: Tx) {
    table = access.hosted_table(db, user, @table_id)
    db.tables.put(@table_id, CardTable { ..table, code: @code })
  }
}

// Returns the table's id.
export mutation join(user: User, edit db: State, edit tx: Tx, code: Text) -> Text {
  (id, table) = access.invited_table(db, code)
  if not table.has_seat_for(user.id) {
    sit_down(edit db, tx, id, table, Player { id: user.id, name: account.name_of(db, user.id) })
  }

  id
}

// Seats the first of the house's regulars who isn't here yet.
export mutation add_regular(user: User, edit db: State, edit tx: Tx, table_id: Text) {
  table = access.hosted_table(db, user, table_id)
  free = Regular.all.map(regular => Player.of(regular)).filter(it => not table.has_seat_for(it.id))
  sit_down(edit db, tx, table_id, table, free.first() else fail table_is_full())
}

export mutation leave(user: User, edit db: State, edit tx: Tx, table_id: Text) {
  get_up(edit db, tx, table_id, access.table(db, user, table_id), user.id)
}

export mutation remove(_: User, table_id: Text, player_id: Text) -> After<Removal, ()> {
  After(Removal { table_id, player_id, new_code: invite_code.random() })
}

pub data Removal { table_id: Text, player_id: Text, new_code: Text }

pub Removal is backend.Change {
  fn save(self, user: User, edit db: State, edit tx: Tx) {
    table = access.hosted_table(db, user, @table_id)
    removed = table.players.first_where(player => player.id == @player_id)
      else fail calls.not_found("They've already left.")

    // A person knows the old code, and could come straight back with it.
    code = if removed.regular is none { @new_code } else { table.code }
    get_up(edit db, tx, @table_id, CardTable { ..table, code }, @player_id)
  }
}

fn sit_down(edit db: State, tx: Tx, table_id: Str, table: CardTable, player: Player) {
  if table.players.size >= max_seats { fail table_is_full() }
  named = player.joining_game(table.players, access.dealt_in(db, table))
  db.tables.put(table_id, CardTable { ..table, players: table.players + [named] })
  access.arrive(edit db, tx, table_id, table, named)
}

fn table_is_full() -> calls.CallError { calls.invalid("All {max_seats} seats are taken.") }

fn get_up(edit db: State, tx: Tx, table_id: Str, table: CardTable, id: Str) {
  if id == table.host_id {
    fail calls.invalid("The host can't leave without handing the table on.")
  }

  players = table.players.filter(player => player.id != id)
  db.tables.put(table_id, CardTable { ..table, players })
  access.leave(edit db, tx, table_id, table, id)
}
