// Opening a table, and listing a person's own.
import calls
import server/backend { Tx, User }
import ./access
import ./account
import ./player { Player }
import ./state { CardTable, State }

pub type TableName = state.TableName

pub data ListedTable { key id: Text, name: Text, players: List<Text> }

const max_hosted = 20

export query mine(user: User, db: State) -> List<ListedTable> {
  access.tables(db, user).map(((id, table)) => ListedTable {
    id,
    name: table.name,
    players: table.players.map(player => player.name),
  })
}

// Returns the new table's id.
export mutation open(user: User, edit db: State, edit tx: Tx, name: TableName) -> Text {
  if db.tables.count_by(it => it.host, user.id) >= max_hosted {
    fail calls.invalid("You already host {max_hosted} tables. Close one to make room.")
  }

  id = tx.new_id()
  host = Player { id: user.id, name: account.name_of(db, user.id) }
  db.tables.insert(id, CardTable { name, host_id: user.id, players: [host] })
  id
}
