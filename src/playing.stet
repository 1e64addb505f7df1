// The moves that a player can make. None takes a seat, so nobody can move for someone else.
import server/backend { User }
import ../share/habits { Habit }
import ../share/moves { Choice, HandId, Mark, Stare }
import ./access
import ./state { State }

export mutation choose(user: User, edit db: State, hand: HandId, choice: Choice) {
  access.make_move(edit db, user, hand, (game, seat) => game.choose(seat, choice))
}

export mutation stare(user: User, edit db: State, hand: HandId, at: Stare) {
  access.make_move(edit db, user, hand, (game, seat) => game.stare(seat, at))
}

// With no habit, this withdraws the guess.
export mutation guess(user: User, edit db: State, hand: HandId, habit: Habit?) {
  access.make_move(edit db, user, hand, (game, seat) => game.guess(seat, habit))
}

export mutation cross_out(user: User, edit db: State, hand: HandId, mark: Mark, is_crossed: Bool) {
  access.make_move(edit db, user, hand, (game, seat) => game.cross_out(seat, mark, is_crossed))
}

export mutation get_ready(user: User, edit db: State, hand: HandId) {
  access.make_move(edit db, user, hand, (game, seat) => game.get_ready(seat))
}
