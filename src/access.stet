// Who may see and do what. Queries and mutations get their rows from these functions, and don't
// test the user themselves.
import calls
import server/backend { User }
import ./invite_code
import ./state { CardTable, State }

// The tables at which `user` has a seat, with their ids, newest first.
pub fn tables(db: State, user: User) -> List<(Text, CardTable)> {
  db.tables.all_with_key(it => it.player, user.id).reversed().map(row => (row.key(), row.value()))
}

// A stranger gets the same answer whether or not there's such a table.
pub fn table(db: State, user: User, id: Str) -> CardTable {
  claim succeeds == (db.tables.row(id) is some(saved) and saved.has_seat_for(user.id))

  if db.tables.get(id) is some(found) and found.has_seat_for(user.id) { return found }
  fail calls.not_found("You don't have a seat at that table, or it has closed.")
}

pub fn is_host(user: User, at: CardTable) -> Bool { at.host_id == user.id }

pub fn hosted_table(db: State, user: User, id: Str) -> CardTable {
  claim if succeeds { db.tables.row(id)?.host_id == user.id }

  found = table(db, user, id)
  if not is_host(user, found) { fail calls.forbidden("Only the host can do that.") }
  found
}

// The table that a code invites people to, with its id.
pub fn invited_table(db: State, code: Str) -> (Text, CardTable) {
  db.tables.find(it => it.code, invite_code.read(code))
    else fail calls.not_found("No table has that code. Ask the host for the latest one.")
}
