// The moves that a player can make. None takes a seat, so nobody can move for someone else.
import server/backend { Now, Tx, User }
import ../share/habits { Habit }
import ../share/moves { Choice, HandId, Mark, Stare }
import ./access
import ./state { State }

export mutation choose(edit db: State, edit tx: Tx, hand: HandId, choice: Choice) {
  access.make_move(edit db, tx, hand, (game, seat) => game.choose(seat, choice))
}

export mutation stare(edit db: State, edit tx: Tx, hand: HandId, at: Stare) {
  access.make_move(edit db, tx, hand, (game, seat) => game.stare(seat, at))
}

// With no habit, this withdraws the guess.
export mutation guess(edit db: State, edit tx: Tx, hand: HandId, habit: Habit?) {
  access.make_move(edit db, tx, hand, (game, seat) => game.guess(seat, habit))
}

export mutation cross_out(edit db: State, edit tx: Tx, hand: HandId, mark: Mark, is_crossed: Bool) {
  access.make_move(edit db, tx, hand, (game, seat) => game.cross_out(seat, mark, is_crossed))
}

export mutation get_ready(edit db: State, edit tx: Tx, hand: HandId) {
  access.make_move(edit db, tx, hand, (game, seat) => game.get_ready(seat))
}

export mutation set_away(edit db: State, edit tx: Tx, hand: HandId, is_away: Bool) {
  access.make_move(edit db, tx, hand, (game, seat) => game.set_away(seat, is_away))
}

export query may_hurry(user: User, db: State, now: Now, game_id: Text) -> Bool {
  access.may_hurry(db, user, game_id, now)
}

export mutation hurry(edit db: State, edit tx: Tx, hand: HandId) {
  access.make_move(edit db, tx, hand, (game, seat) => game.hurry(seat, tx.now))
}
