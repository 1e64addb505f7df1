// Starting a game, seeing it and ending it.
import calls
import server/backend { After, Tx, User }
import server/private_rows { Private }
import ../share/house_rules { Length, max_seats }
import ../share/moves { HandId }
import ../share/sight { Sight }
import ./access
import ./game/game { Game }
import ./game/luck { Luck }
import ./state { CardTable, State }

// `hand_id` is what to send with a move.
pub data SeenGame { hand_id: HandId, sight: Sight }

// The table's latest game, or none if the user is waiting or was never dealt into it.
export query latest(user: User, db: State, table_id: Text) -> SeenGame? {
  game_id = try access.table(db, user, table_id).game_id
  sight = try access.sight(db, user, game_id)
  SeenGame { hand_id: HandId { game_id, number: sight.hand.number }, sight }
}

// The shuffle comes before the transaction, so it's for as many seats as there could be.
export mutation start(_: User, table_id: Text, length: Length) -> After<Start, ()> {
  After(Start { table_id, luck: luck.shuffle(max_seats, length.hands) })
}

pub data Start { table_id: Text, luck: Luck }

pub Start is backend.Change {
  fn save(self, user: User, edit db: State, edit tx: Tx) {
    table = access.hosted_table(db, user, @table_id)
    if access.is_in_play(db, table) { fail calls.invalid("A game has already started.") }
    if table.players.size < 2 { fail calls.invalid("A game needs at least two players.") }

    game_id = tx.new_id()
    db.games.insert(game_id, Private(@table_id, Game(table.players, @luck, tx.now)))
    if table.game_id is some(previous) { db.games.remove(previous) }
    db.tables.put(@table_id, CardTable { ..table, game_id })
  }
}

export mutation end_early(user: User, edit db: State, edit tx: Tx, hand: HandId) {
  access.end_early(edit db, tx, user, hand)
}
