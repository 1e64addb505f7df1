// Proves that a move doesn't carry a secret into what the player in the seat `me` may know
// afterward, as it would if crossing out a rival's real habit didn't take. The move may be from any
// seat. Nothing calls this code. Add a proof for each new move.
part of game

pub fn choosing_keeps_secrets(
  a: Game,
  b: Game,
  me: Int,
  seat: Int,
  choice: Choice,
) -> ProofOnly<Bool> {
  claim result

  stays_alike(a, b, me, game => game.choose(seat, choice))
}

pub fn staring_keeps_secrets(
  a: Game,
  b: Game,
  me: Int,
  seat: Int,
  stare: Stare,
) -> ProofOnly<Bool> {
  claim result

  stays_alike(a, b, me, game => game.stare(seat, stare))
}

pub fn guessing_keeps_secrets(
  a: Game,
  b: Game,
  me: Int,
  seat: Int,
  habit: Habit?,
) -> ProofOnly<Bool> {
  claim result

  stays_alike(a, b, me, game => game.guess(seat, habit))
}

pub fn crossing_out_keeps_secrets(
  a: Game,
  b: Game,
  me: Int,
  seat: Int,
  mark: Mark,
  is_crossed: Bool,
) -> ProofOnly<Bool> {
  claim result

  stays_alike(a, b, me, game => game.cross_out(seat, mark, is_crossed))
}

pub fn getting_ready_keeps_secrets(a: Game, b: Game, me: Int, seat: Int) -> ProofOnly<Bool> {
  claim result

  stays_alike(a, b, me, game => game.get_ready(seat))
}

pub fn sitting_out_keeps_secrets(
  a: Game,
  b: Game,
  me: Int,
  seat: Int,
  is_away: Bool,
) -> ProofOnly<Bool> {
  claim result

  stays_alike(a, b, me, game => game.set_away(seat, is_away))
}

pub fn hurrying_keeps_secrets(
  a: Game,
  b: Game,
  me: Int,
  seat: Int,
  now: Moment,
) -> ProofOnly<Bool> {
  claim result

  stays_alike(a, b, me, game => game.hurry(seat, now))
}

pub fn arriving_keeps_secrets(a: Game, b: Game, me: Int, player: Player) -> ProofOnly<Bool> {
  claim result

  stays_alike(a, b, me, game => game.arrive(player))
}

pub fn leaving_keeps_secrets(a: Game, b: Game, me: Int, player_id: Str) -> ProofOnly<Bool> {
  claim result

  stays_alike(a, b, me, game => game.leave(player_id))
}

// Whether two games that are alike for `me` still are after the same move. Refusals are for
// privacy.stet.
fn stays_alike<E>(a: Game, b: Game, me: Int, move: fn(edit Game) fails E) -> ProofOnly<Bool>
    fails nothing {
  var first = copy a, second = copy b
  move(edit first) catch _ { return proof_only(true) }
  move(edit second) catch _ { return proof_only(true) }
  prove if a.is_alike_for(b, me) and a.hand.has(me) {
    a.hand.turn() == b.hand.turn() and a.hand.is_over() == b.hand.is_over()
  } by {
    if a.is_alike_for(b, me) and a.hand.has(me) { same_winnings(a.hand, b.hand, me) }
  }

  proof_only(
    not a.is_alike_for(b, me) or first.has_revealed_since(a) or first.is_alike_for(second, me)
  )
}

// A showdown is meant to reveal the cards, and a deal or the end to reveal the verdicts.
spec fn Game.has_revealed_since(self, before: Game) -> Bool {
  @hand.is_over() != before.hand.is_over() or @was_dealt_since(before) or @is_over
}
