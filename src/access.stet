// Who may see and do what. Queries and mutations get their rows from these functions, and don't
// test the user themselves.
import calls
import server/backend { Tx, User }
import server/private_rows { Private }
import ../share/moves { HandId }
import ../share/progress { Progress }
import ../share/sight { Sight }
import ./game/game { Game }
import ./game/player { Player, house_id }
import ./invite_code
import ./state { CardTable, State }

// ## Tables

// The tables at which `user` has a seat, with their ids, newest first.
pub fn tables(db: State, user: User) -> List<(Text, CardTable)> {
  claim every (id, found) in result { db.tables.row(id) == found and found.has_seat_for(user.id) }

  db.tables.all_with_key(it => it.player, user.id).reversed().map(row => (row.key(), row.value()))
}

// A stranger gets the same answer whether or not there's such a table.
pub fn table(db: State, user: User, id: Str) -> CardTable {
  claim succeeds == (db.tables.row(id) is some(saved) and saved.has_seat_for(user.id))

  if db.tables.get(id) is some(found) and found.has_seat_for(user.id) { return found }
  fail calls.not_found("You don't have a seat at that table, or it has closed.")
}

pub fn is_host(user: User, at: CardTable) -> Bool { at.host_id == user.id }

pub fn hosted_table(db: State, user: User, id: Str) -> CardTable {
  claim if succeeds { db.tables.row(id)?.host_id == user.id }

  found = table(db, user, id)
  if not is_host(user, found) { fail calls.forbidden("Only the host can do that.") }
  found
}

// The table that a code invites people to, with its id.
pub fn invited_table(db: State, code: Str) -> (Text, CardTable) {
  db.tables.find(it => it.code, invite_code.read(code))
    else fail calls.not_found("No table has that code. Ask the host for the latest one.")
}

// ## Seeing a game
// Only the functions below can look inside a saved game, as main.stet claims.

// The game from the user's own seat, or none if they're waiting or were never dealt in.
pub fn sight(db: State, user: User, game_id: Str) -> Sight? {
  claim before Game.sight(game, seat) { game.viewing_seat(user.id) == seat }

  game = (try open_game(db, game_id)).game
  game.sight(try game.viewing_seat(user.id))
}

pub fn may_hurry(db: State, user: User, game_id: Str, now: Moment) -> Bool {
  game = (open_game(db, game_id) else return false).game
  game.playing_seat(user.id) is some(seat) and game.may_hurry(seat, now)
}

// Everyone who has been dealt into this table's game. There are none between games.
pub fn dealt_in(db: State, at: CardTable) -> List<Player> {
  open = game_under_way(db, at) else return []
  open.game.players()
}

pub fn is_in_play(db: State, at: CardTable) -> Bool { not dealt_in(db, at).is_empty() }

// This is none between games.
pub fn progress(db: State, at: CardTable) -> Progress? {
  OpenGame { id, game, .. } = try game_under_way(db, at)
  Progress {
    hand_id: HandId { game_id: id, number: game.hand_number() },
    is_last_hand: game.hand_number() == game.length(),
    is_between_hands: game.is_between_hands(),
    waiters: game.waiters(at.players),
  }
}

// ## Changing a game

// Makes a move from the user's own seat. A query has no `edit db` to call this.
pub fn make_move<E>(edit db: State, tx: Tx, hand: HandId, move: fn(edit Game, Int) fails E) {
  open = open_game(db, hand.game_id) else fail not_dealt_in()
  if open.game.seat_of(tx.user_id) is none { fail not_dealt_in() }
  open.game.check_is_at(hand.number)
  seat = open.game.playing_seat(tx.user_id) else fail calls.not_found("You aren't in this hand.")
  change_game(edit db, tx, open, needs_host: false, game => move(edit game, seat))
}

// The host needn't have been dealt in.
pub fn end_early(edit db: State, tx: Tx, user: User, hand: HandId) {
  open = open_game(db, hand.game_id) else fail not_dealt_in()
  _ = hosted_table(db, user, open.table_id)
  open.game.check_is_at(hand.number)
  change_game(edit db, tx, open, needs_host: true, game => game.end_early())
}

// Tells any game that's under way at this table that someone has sat down.
pub fn arrive(edit db: State, tx: Tx, table_id: Str, at: CardTable, player: Player) {
  open = own_game(db, table_id, at) else return

  // The proof that this is fair can't see what the callers have tested.
  if player.regular is none and player.id != tx.user_id { panic("nobody seats another person") }
  change_game(edit db, tx, open, needs_host: player.id != tx.user_id, game => game.arrive(player))
}

// The same for someone who has left, or been removed.
pub fn leave(edit db: State, tx: Tx, table_id: Str, at: CardTable, player_id: Str) {
  open = own_game(db, table_id, at) else return
  spec was = open.game
  spec game_id = open.id
  change_game(edit db, tx, open, needs_host: player_id != tx.user_id, game => game.leave(player_id))

  // The proof of this one rule needs it said again here, of the row as it's saved.
  prove db.games.row(game_id) is some(saved) and opened(saved).moves_only_for(was, tx.user_id)
}

pub fn take_house_turn(edit db: State, edit tx: Tx, game_id: Str) {
  if tx.user_id != house_id { panic("only the house's own job takes its turns") }
  open = open_game(db, game_id) else panic("a row that's due is there")
  change_game(edit db, tx, open, needs_host: false, game => game.take_house_turn())
}

// Makes a change to a game, keeps its clock and saves it. `needs_host` is only for the proofs, and
// says that the change would be unfair from anyone else. `State.rules` checks who the host is.
fn change_game<E>(
  edit db: State,
  tx: Tx,
  take open: OpenGame,
  needs_host: Bool,
  change: fn(edit Game) fails E,
) {
  var game = take open.game
  spec was = game
  game.timed(tx.now, change)
  must_be_fair(game, proof_only(was), tx, needs_host)
  db.games.put(open.id, Private(open.table_id, game))
}

// This does nothing when it runs. Every change has to prove `is_fair_change` here, and a new move
// needs no other step. If that isn't proved, the report names the part that's missing, so claim
// that part on the move's own method, as `Game.stare` does.
fn must_be_fair(game: Game, was: ProofOnly<Game>, tx: Tx, needs_host: Bool) {
  proved require game.is_fair_change(was, tx.user_id, true, tx.now)
  proved require needs_host or game.is_fair_change(was, tx.user_id, false, tx.now)

  // These repeat its parts, since the proofs of `State.rules` can't afford to take it apart.
  claim game.follows_fairly_from(was)
  claim game.keeps_time(was, tx.now)
  claim game.hurries_fairly(was, tx.user_id, tx.now)
  claim game.moves_only_for(was, tx.user_id)
  claim game.waits_for_everyone(was, tx.user_id, needs_host, tx.now)
  claim game.waits_for_everyone(was, tx.user_id, true, tx.now)
  claim game.comes_and_goes_fairly(was, tx.user_id, needs_host)
  claim game.is_left_to_its_players(was, tx.user_id, needs_host)
}

fn not_dealt_in() -> calls.CallError {
  calls.not_found("You aren't in that game, or a new one has started.")
}

// ## Opening a game

// A copy of a saved game, with what it takes to save it again.
data OpenGame { id: Text, table_id: Text, game: Game }

fn open_game(db: State, id: Str) -> OpenGame? {
  stored = try db.games.get(id)
  OpenGame { id, table_id: stored.owner, game: opened(stored) }
}

fn opened(stored: Private<Game>) -> Game {
  stored.read(private_rows.read_as(stored.owner)) else never
}

// This is none between games.
fn game_under_way(db: State, at: CardTable) -> OpenGame? {
  open = open_game(db, try at.game_id) else panic("a table's game is kept")
  if open.game.is_over { none } else { open }
}

// The same, for a change. The rules go by the host of the table that the game names, and a proof
// can't assume that this is the table that names the game.
fn own_game(db: State, table_id: Str, at: CardTable) -> OpenGame? {
  open = try game_under_way(db, at)
  if open.table_id != table_id { panic("a table's game is its own") }
  open
}
