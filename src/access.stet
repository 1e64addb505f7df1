// Who may see and do what. Queries and mutations get their rows from these functions, and don't
// test the user themselves.
import server/backend { User }
import ./state { CardTable, State }

// The tables at which `user` has a seat, with their ids, newest first.
pub fn tables(db: State, user: User) -> List<(Text, CardTable)> {
  db.tables.all_with_key(it => it.player, user.id).reversed().map(row => (row.key(), row.value()))
}
