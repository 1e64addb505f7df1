// Who may see and do what. Queries and mutations get their rows from these functions, and don't
// test the user themselves.
import calls
import server/backend { Tx, User }
import server/private_rows { Private }
import ../share/moves { HandId }
import ../share/progress { Progress }
import ../share/sight { Sight }
import ./game/game { Game }
import ./game/player { Player, house_id }
import ./invite_code
import ./state { CardTable, State }

// ## Tables

// The tables at which `user` has a seat, with their ids, newest first.
pub fn tables(db: State, user: User) -> List<(Text, CardTable)> {
  claim every (id, found) in result { db.tables.row(id) == found and found.has_seat_for(user.id) }

  db.tables.all_with_key(it => it.player, user.id).reversed().map(row => (row.key(), row.value()))
}

// A stranger gets the same answer whether or not there's such a table.
pub fn table(db: State, user: User, id: Str) -> CardTable {
  claim succeeds == (db.tables.row(id) is some(saved) and saved.has_seat_for(user.id))

  if db.tables.get(id) is some(found) and found.has_seat_for(user.id) { return found }
  fail calls.not_found("You don't have a seat at that table, or it has closed.")
}

pub fn is_host(user: User, at: CardTable) -> Bool { at.host_id == user.id }

pub fn hosted_table(db: State, user: User, id: Str) -> CardTable {
  claim if succeeds { db.tables.row(id)?.host_id == user.id }

  found = table(db, user, id)
  if not is_host(user, found) { fail calls.forbidden("Only the host can do that.") }
  found
}

// The table that a code invites people to, with its id.
pub fn invited_table(db: State, code: Str) -> (Text, CardTable) {
  db.tables.find(it => it.code, invite_code.read(code))
    else fail calls.not_found("No table has that code. Ask the host for the latest one.")
}

// ## Games
// Only the functions below can look inside a saved game, as main.stet claims.

// The game from the user's own seat, or none if they're waiting or were never dealt in.
pub fn sight(db: State, user: User, game_id: Str) -> Sight? {
  claim before Game.sight(game, seat) { game.viewing_seat(user.id) == seat }

  game = opened(try db.games.get(game_id))
  game.sight(try game.viewing_seat(user.id))
}

pub fn may_hurry(db: State, user: User, game_id: Str, now: Moment) -> Bool {
  game = opened(db.games.get(game_id) else return false)
  game.playing_seat(user.id) is some(seat) and game.may_hurry(seat, now)
}

// Everyone who has been dealt into this table's game. There are none between games.
pub fn dealt_in(db: State, at: CardTable) -> List<Player> {
  game_id = at.game_id else return []
  game = opened(db.games.get(game_id) else panic("a table's game is kept"))
  if game.is_over { [] } else { game.players() }
}

pub fn is_in_play(db: State, at: CardTable) -> Bool { not dealt_in(db, at).is_empty() }

// This is none between games.
pub fn progress(db: State, at: CardTable) -> Progress? {
  game_id = try at.game_id
  game = opened(db.games.get(game_id) else panic("a table's game is kept"))
  if game.is_over { return none }
  Progress {
    hand_id: HandId { game_id, number: game.hand_number() },
    is_last_hand: game.hand_number() == game.length(),
    is_between_hands: game.is_between_hands(),
    waiters: game.waiters(at.players),
  }
}

// Makes a move from the user's own seat, and saves the game. A query has no `edit db` to call this.
pub fn make_move<E>(edit db: State, tx: Tx, hand: HandId, move: fn(edit Game, Int) fails E) {
  stored = db.games.get(hand.game_id) else fail not_dealt_in()
  var game = opened(stored)
  if game.seat_of(tx.user_id) is none { fail not_dealt_in() }
  game.check_is_at(hand.number)
  seat = game.playing_seat(tx.user_id) else fail calls.not_found("You aren't in this hand.")
  spec was = game
  game.timed(tx.now, current => move(edit current, seat))

  // These steps are for the proofs of `State.rules`.
  prove game.follows_fairly_from(was)
  prove game.keeps_time(was, tx.now)
  prove game.comes_and_goes_fairly(was, tx.user_id, false)
  db.games.put(hand.game_id, Private(stored.owner, game))
}

// The host needn't have been dealt in.
pub fn end_early(edit db: State, tx: Tx, user: User, hand: HandId) {
  stored = db.games.get(hand.game_id) else fail not_dealt_in()
  _ = hosted_table(db, user, stored.owner)
  var game = opened(stored)
  game.check_is_at(hand.number)
  game.timed(tx.now, current => current.end_early())
  db.games.put(hand.game_id, Private(stored.owner, game))
}

// Tells any game that's under way at this table that someone has sat down.
pub fn arrive(edit db: State, tx: Tx, table_id: Str, at: CardTable, player: Player) {
  game_id = at.game_id else return
  var game = game_of(db, table_id, game_id)
  if game.is_over { return }
  spec was = game
  game.timed(tx.now, current => current.arrive(player))

  // These steps are for the proofs of `State.rules`.
  prove game.follows_fairly_from(was)
  prove game.keeps_time(was, tx.now)
  prove game.hurries_fairly(was, tx.user_id, tx.now)
  prove game.waits_for_everyone(was, tx.user_id, false, tx.now)
  prove game.comes_and_goes_fairly(was, player.id, false)
  prove game.is_left_to_its_players(was, tx.user_id, false)
  prove game.moves_only_for(was, tx.user_id)
  db.games.put(game_id, Private(table_id, game))
}

// The same for someone who has left, or been removed.
pub fn leave(edit db: State, tx: Tx, table_id: Str, at: CardTable, player_id: Str) {
  game_id = at.game_id else return
  var game = game_of(db, table_id, game_id)
  if game.is_over { return }
  spec was = game
  game.timed(tx.now, current => current.leave(player_id))

  // These carry the claims of `Game.leave` over to `State.rules`.
  prove game.follows_fairly_from(was)
  prove game.keeps_time(was, tx.now)
  prove game.hurries_fairly(was, tx.user_id, tx.now)
  prove game.waits_for_everyone(was, tx.user_id, false, tx.now)
  prove game.comes_and_goes_fairly(was, tx.user_id, true)
  prove game.comes_and_goes_fairly(was, player_id, false)
  prove game.is_left_to_its_players(was, tx.user_id, true)
  prove game.is_left_to_its_players(was, player_id, false)
  prove game.moves_only_for(was, tx.user_id)
  db.games.put(game_id, Private(table_id, game))
  prove db.games.row(game_id) is some(saved) and opened(saved).moves_only_for(was, tx.user_id)
}

fn game_of(db: State, table_id: Str, game_id: Str) -> Game {
  stored = db.games.get(game_id) else panic("a table's game is kept")
  if stored.owner != table_id { panic("a table's game is its own") }
  opened(stored)
}

pub fn take_house_turn(edit db: State, edit tx: Tx, game_id: Str) {
  if tx.user_id != house_id { panic("only the house's own job takes its turns") }
  stored = db.games.get(game_id) else panic("a row that's due is there")
  var game = opened(stored)
  spec was = game
  game.timed(tx.now, current => current.take_house_turn())
  prove game.hurries_fairly(was, tx.user_id, tx.now)
  prove game.moves_only_for(was, tx.user_id)
  db.games.put(game_id, Private(stored.owner, game))
}

fn opened(stored: Private<Game>) -> Game {
  stored.read(private_rows.read_as(stored.owner)) else never
}

fn not_dealt_in() -> calls.CallError {
  calls.not_found("You aren't in that game, or a new one has started.")
}
