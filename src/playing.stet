// The moves that a player can make. None takes a seat, so nobody can move for someone else.
import server/backend { User }
import ../share/moves { Choice, HandId }
import ./access
import ./state { State }

export mutation choose(user: User, edit db: State, hand: HandId, choice: Choice) {
  access.make_move(edit db, user, hand, (game, seat) => game.choose(seat, choice))
}

export mutation get_ready(user: User, edit db: State, hand: HandId) {
  access.make_move(edit db, user, hand, (game, seat) => game.get_ready(seat))
}
