// Proves that no query, and no refusal of a move, gives away a game's secrets. Nothing calls this
// code. game/secrets.stet says what a player may know. Add a proof for each new query of a game.
import server/backend { Now, Tx, User }
import server/private_rows { Private }
import ../share/habits { Habit }
import ../share/moves { Choice, HandId, Mark, Stare }
import ./access
import ./game/game { Game }
import ./games
import ./playing
import ./seats
import ./state { CardTable, State }
import ./tables

// Another version of the game that's saved under `game_id`.
pub data Swap { game_id: Text, other: Game }

pub fn latest_keeps_secrets(
  edit db: State,
  user: User,
  swap: Swap,
  table_id: Text,
) -> ProofOnly<Bool> fails nothing {
  claim result

  cannot_tell(edit db, user, swap, current => games.latest(user, current, table_id))
}

pub fn lobby_keeps_secrets(
  edit db: State,
  user: User,
  swap: Swap,
  table_id: Text,
) -> ProofOnly<Bool> fails nothing {
  claim result

  cannot_tell(edit db, user, swap, current => tables.lobby(user, current, table_id))
}

pub fn mine_keeps_secrets(edit db: State, user: User, swap: Swap) -> ProofOnly<Bool> fails nothing {
  claim result

  cannot_tell(edit db, user, swap, current => tables.mine(user, current))
}

pub fn may_hurry_keeps_secrets(
  edit db: State,
  user: User,
  swap: Swap,
  now: Now,
  game_id: Text,
) -> ProofOnly<Bool> fails nothing {
  claim result

  cannot_tell(edit db, user, swap, current => playing.may_hurry(user, current, now, game_id))
}

// If the swap changes only what's secret from the user, `query` answers just as it did before.
fn cannot_tell<T: Owned, E>(
  edit db: State,
  user: User,
  swap: Swap,
  query: fn(State) -> T fails E,
) -> ProofOnly<Bool> fails nothing {
  stored = db.games.get(swap.game_id) else return proof_only(true)
  game = stored.read(private_rows.read_as(stored.owner)) else never
  before = outcome(() => query(db))
  spec was = db
  db.games.put(swap.game_id, Private(stored.owner, swap.other))
  after = outcome(() => query(db))
  proof game.keeps_secrets_from(swap.other, user.id)
  prove every id: Text {
    if game.looks_alike_to(swap.other, user.id) { same_sight(was, db, user, id) }
  }

  prove every table: CardTable {
    if game.looks_alike_to(swap.other, user.id) { same_progress(was, db, table) }
  } by {
    game.shows_same_waiters(swap.other, user.id, table.players)
  }

  prove every table: CardTable {
    if game.looks_alike_to(swap.other, user.id) { same_dealt_in(was, db, table) }
  }

  prove every table: CardTable {
    if game.looks_alike_to(swap.other, user.id) { same_status(was, db, user, table) }
  }

  proof_only(not game.looks_alike_to(swap.other, user.id) or identical(before, after))
}

spec fn same_sight(a: State, b: State, user: User, game_id: Str) -> Bool {
  if access.sight(a, user, game_id) returns first
      and access.sight(b, user, game_id) returns second {
    identical(first, second)
  }
}

spec fn same_progress(a: State, b: State, table: CardTable) -> Bool {
  if access.progress(a, table) returns first and access.progress(b, table) returns second {
    identical(first, second)
  }
}

spec fn same_dealt_in(a: State, b: State, table: CardTable) -> Bool {
  if access.dealt_in(a, table) returns first and access.dealt_in(b, table) returns second {
    identical(first, second)
  }
}

spec fn same_status(a: State, b: State, user: User, table: CardTable) -> Bool {
  if tables.status_of(a, user, table) returns first
      and tables.status_of(b, user, table) returns second {
    first == second
  }
}

// ## Moves

// Every move that a user can ask for, with its arguments. Add a case for each new one.
pub type Move =
  | choose(Choice)
  | stare(Stare)
  | guess(Habit?)
  | cross_out(Mark, Bool)
  | get_ready
  | set_away(Bool)
  | hurry
  | end_early

// Whether a move is refused, and in what words, doesn't depend on what's secret from its player.
pub fn refusals_keep_secrets(
  edit db: State,
  edit tx: Tx,
  user: User,
  hand: HandId,
  move: Move,
  other: Game,
) -> ProofOnly<Bool> fails nothing {
  claim result

  match move {
    :choose(choice) => refuses_alike(edit db, edit tx, hand, other, (it, its_tx, at) => {
      playing.choose(edit it, edit its_tx, at, choice)
    })
    :stare(stare) => refuses_alike(edit db, edit tx, hand, other, (it, its_tx, at) => {
      playing.stare(edit it, edit its_tx, at, stare)
    })
    :guess(habit) => refuses_alike(edit db, edit tx, hand, other, (it, its_tx, at) => {
      playing.guess(edit it, edit its_tx, at, habit)
    })
    :cross_out(mark, is_out) => refuses_alike(edit db, edit tx, hand, other, (it, its_tx, at) => {
      playing.cross_out(edit it, edit its_tx, at, mark, is_out)
    })
    :get_ready => refuses_alike(edit db, edit tx, hand, other, (it, its_tx, at) => {
      playing.get_ready(edit it, edit its_tx, at)
    })
    :set_away(is_away) => refuses_alike(edit db, edit tx, hand, other, (it, its_tx, at) => {
      playing.set_away(edit it, edit its_tx, at, is_away)
    })
    :hurry => refuses_alike(edit db, edit tx, hand, other, (it, its_tx, at) => {
      playing.hurry(edit it, edit its_tx, at)
    })
    :end_early => refuses_alike(edit db, edit tx, hand, other, (it, its_tx, at) => {
      games.end_early(user, edit it, edit its_tx, at)
    })
  }
}

// Tries one move on the saved game and on `other`. It has a claim of its own so that each move is
// proved by itself, since all of them at once are too much for the prover.
fn refuses_alike<E>(
  edit db: State,
  edit tx: Tx,
  hand: HandId,
  other: Game,
  make: fn(edit State, edit Tx, HandId) fails E,
) -> ProofOnly<Bool> fails nothing {
  claim result

  stored = db.games.get(hand.game_id) else return proof_only(true)
  game = stored.read(private_rows.read_as(stored.owner)) else never
  var swapped = copy db

  // allow(lost-edit): the move is only tried on this copy, to see how it's refused.
  swapped.games.put(hand.game_id, Private(stored.owner, other))
  proof game.keeps_secrets_from(other, tx.user_id)
  spec is_alike = game.looks_alike_to(other, tx.user_id)
  first = outcome(() => make(edit db, edit tx, hand))
  second = outcome(() => make(edit swapped, edit tx, hand))

  // It takes one search to show that both are refused or neither is, and another for the words.
  prove not is_alike or (first is :replied(_)) == (second is :replied(_))
  proof_only(not is_alike or identical(first, second))
}

// The ways to come or go, apart from a removal, which draws a new invitation.
pub type Seating = join(code: Text) | add_regular(table_id: Text) | leave(table_id: Text)

fn reseat(seating: Seating, user: User, edit db: State, edit tx: Tx) {
  match seating {
    :join(code) => _ = seats.join(user, edit db, edit tx, code)
    :add_regular(table_id) => seats.add_regular(user, edit db, edit tx, table_id)
    :leave(table_id) => seats.leave(user, edit db, edit tx, table_id)
  }
}

// Whether coming or going is refused doesn't depend on the game at all.
pub fn seating_keeps_secrets(
  edit db: State,
  edit tx: Tx,
  user: User,
  seating: Seating,
  swap: Swap,
) -> ProofOnly<Bool> fails nothing {
  claim result

  stored = db.games.get(swap.game_id) else return proof_only(true)
  var swapped = copy db

  // allow(lost-edit): it's only tried on this copy, to see how it's refused.
  swapped.games.put(swap.game_id, Private(stored.owner, swap.other))
  first = outcome(() => reseat(seating, user, edit db, edit tx))
  second = outcome(() => reseat(seating, user, edit swapped, edit tx))
  proof_only(identical(first, second))
}

pub type Outcome<T, E> = replied(T) | refused(E)

pub fn outcome<T, E>(ask: fn() -> T fails E) -> Outcome<T, E> {
  :replied(ask() catch refusal { return :refused(refusal) })
}
