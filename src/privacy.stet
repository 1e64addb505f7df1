// Proves that no query gives away a game's secrets, even by a refusal. Nothing calls this code.
// game/secrets.stet says what a player may know. Add a proof for each new query that reads a game.
import server/backend { Now, User }
import server/private_rows { Private }
import ./access
import ./game/game { Game }
import ./games
import ./playing
import ./state { State }
import ./tables

// Another version of the game that's saved under `game_id`.
pub data Swap { game_id: Text, other: Game }

pub fn latest_keeps_secrets(
  edit db: State,
  user: User,
  swap: Swap,
  table_id: Text,
) -> ProofOnly<Bool> fails nothing {
  claim result

  cannot_tell(edit db, user, swap, current => games.latest(user, current, table_id))
}

pub fn lobby_keeps_secrets(
  edit db: State,
  user: User,
  swap: Swap,
  table_id: Text,
) -> ProofOnly<Bool> fails nothing {
  claim result

  cannot_tell(edit db, user, swap, current => tables.lobby(user, current, table_id))
}

pub fn mine_keeps_secrets(edit db: State, user: User, swap: Swap) -> ProofOnly<Bool> fails nothing {
  claim result

  cannot_tell(edit db, user, swap, current => tables.mine(user, current))
}

pub fn may_hurry_keeps_secrets(
  edit db: State,
  user: User,
  swap: Swap,
  now: Now,
  game_id: Text,
) -> ProofOnly<Bool> fails nothing {
  claim result

  cannot_tell(edit db, user, swap, current => playing.may_hurry(user, current, now, game_id))
}

// If the swap changes only what's secret from the user, `query` answers just as it did before.
fn cannot_tell<T: Owned, E>(
  edit db: State,
  user: User,
  swap: Swap,
  query: fn(State) -> T fails E,
) -> ProofOnly<Bool> fails nothing {
  stored = db.games.get(swap.game_id) else return proof_only(true)
  game = stored.read(private_rows.read_as(stored.owner)) else never
  before = outcome(() => query(db))
  spec was = db
  db.games.put(swap.game_id, Private(stored.owner, swap.other))
  after = outcome(() => query(db))
  proof game.keeps_secrets_from(swap.other, user.id)
  prove every id: Text {
    if game.looks_alike_to(swap.other, user.id) { same_sight(was, db, user, id) }
  }

  proof_only(not game.looks_alike_to(swap.other, user.id) or identical(before, after))
}

spec fn same_sight(a: State, b: State, user: User, game_id: Str) -> Bool {
  if access.sight(a, user, game_id) returns first
      and access.sight(b, user, game_id) returns second {
    identical(first, second)
  }
}

type Outcome<T, E> = replied(T) | refused(E)

fn outcome<T, E>(ask: fn() -> T fails E) -> Outcome<T, E> {
  :replied(ask() catch refusal { return :refused(refusal) })
}
