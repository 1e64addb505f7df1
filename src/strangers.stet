// Proves that someone who has never sat at a table learns nothing of how its game stands, such as
// which hand it's at or whether that's over. Nothing calls this code. Add each new query or
// mutation that's about a table. privacy.stet has sitting down and leaving, which it proves for
// anyone.
import server/backend { Now, Tx, User }
import server/private_rows { Private }
import ../share/moves { HandId }
import ./games { Start }
import ./playing
import ./privacy { Move, Swap, outcome }
import ./seats { NewInvitation, Removal }
import ./state { State }
import ./tables

// A stranger's request gets the same reply or refusal when the game is swapped for any other that
// they weren't dealt into.
fn answers_alike<T: Owned, E>(
  db: State,
  user: User,
  swap: Swap,
  ask: fn(edit State) -> T fails E,
) -> ProofOnly<Bool> fails nothing {
  stored = db.games.get(swap.game_id) else return proof_only(true)
  game = stored.read(private_rows.read_as(stored.owner)) else never
  if game.seat_of(user.id) is not none or swap.other.seat_of(user.id) is not none {
    return proof_only(true)
  }

  var first = copy db, second = copy db

  // allow(lost-edit): it's only asked of this copy, to see how it's answered.
  second.games.put(swap.game_id, Private(stored.owner, swap.other))

  // allow(lost-edit): the same goes for this one.
  before = outcome(() => ask(edit first))
  after = outcome(() => ask(edit second))
  proof_only(sits_at_game(db, user, swap.game_id, stored.owner) or identical(before, after))
}

// A game and its table each name the other, and a proof can't assume that they agree.
spec fn sits_at_game(db: State, user: User, game_id: Str, table_id: Str) -> Bool {
  any id: Text {
    db.tables.row(id) is some(table)
      and (id == table_id or table.game_id == game_id)
      and table.has_seat_for(user.id)
  }
}

// ## Queries

pub fn latest_tells_nothing(db: State, user: User, swap: Swap, table_id: Text) -> ProofOnly<Bool>
    fails nothing {
  claim result

  answers_alike(db, user, swap, current => games.latest(user, current, table_id))
}

pub fn lobby_tells_nothing(db: State, user: User, swap: Swap, table_id: Text) -> ProofOnly<Bool>
    fails nothing {
  claim result

  answers_alike(db, user, swap, current => tables.lobby(user, current, table_id))
}

pub fn mine_tells_nothing(db: State, user: User, swap: Swap) -> ProofOnly<Bool> fails nothing {
  claim result

  answers_alike(db, user, swap, current => tables.mine(user, current))
}

pub fn invitation_tells_nothing(db: State, user: User, swap: Swap, code: Text) -> ProofOnly<Bool>
    fails nothing {
  claim result

  answers_alike(db, user, swap, current => seats.invitation(user, current, code))
}

pub fn may_hurry_tells_nothing(
  db: State,
  user: User,
  swap: Swap,
  now: Now,
  game_id: Text,
) -> ProofOnly<Bool> fails nothing {
  claim result

  answers_alike(db, user, swap, current => playing.may_hurry(user, current, now, game_id))
}

// ## Mutations

// The move may name any hand, so trying one number after another doesn't find the right one.
pub fn moves_tell_nothing(
  db: State,
  edit tx: Tx,
  user: User,
  swap: Swap,
  move: Move,
  number: Int,
) -> ProofOnly<Bool> fails nothing {
  claim result

  if tx.user_id != user.id { return proof_only(true) }
  hand = HandId { game_id: swap.game_id, number }
  match move {
    :choose(choice) =>
      answers_alike(db, user, swap, it => playing.choose(edit it, edit tx, hand, choice))
    :stare(at) => answers_alike(db, user, swap, it => playing.stare(edit it, edit tx, hand, at))
    :guess(habit) =>
      answers_alike(db, user, swap, it => playing.guess(edit it, edit tx, hand, habit))
    :cross_out(mark, is_crossed) => answers_alike(
      db,
      user,
      swap,
      it => playing.cross_out(edit it, edit tx, hand, mark, is_crossed),
    )
    :get_ready => answers_alike(db, user, swap, it => playing.get_ready(edit it, edit tx, hand))
    :set_away(is_away) =>
      answers_alike(db, user, swap, it => playing.set_away(edit it, edit tx, hand, is_away))
    :hurry => answers_alike(db, user, swap, it => playing.hurry(edit it, edit tx, hand))
    :end_early => answers_alike(db, user, swap, it => games.end_early(user, edit it, edit tx, hand))
  }
}

// What only a host may do, apart from ending the game, which is a `Move`.
pub type Hosting =
  | start(Start)
  | change_invitation(NewInvitation)
  | remove(Removal)
  | hand_over(table_id: Text, player_id: Text)
  | close(table_id: Text)

pub fn hosting_tells_nothing(
  db: State,
  edit tx: Tx,
  user: User,
  swap: Swap,
  hosting: Hosting,
) -> ProofOnly<Bool> fails nothing {
  claim result

  answers_alike(db, user, swap, current => match hosting {
    :start(change) => change.save(user, edit current, edit tx)
    :change_invitation(change) => change.save(user, edit current, edit tx)
    :remove(change) => change.save(user, edit current, edit tx)
    :hand_over(table_id, player_id) => tables.hand_over(user, edit current, table_id, player_id)
    :close(table_id) => tables.close(user, edit current, table_id)
  })
}
