// These tests break each rule in `State.rules` on purpose. The mutations never do, so nothing else
// would notice if a rule were weakened or removed.

import ../share/moves { Stare }
import ./game/game { Cheat }

fn players(ids: [Str]) -> List<Player> { ids.map(id => Player { id, name: id }) }

fn anns_table(ids: [Str] = ["ann", "bo"], code: Str = "CODE") -> CardTable {
  CardTable { name: "Fridays", host_id: "ann", code, players: players(ids) }
}

// Returns whether the rules let `user_id` make this edit, starting from a State in which Ann hosts
// a table for Bo.
fn is_allowed(user_id: Str, role: Int = 0, make_edit: fn(edit State)) -> Bool {
  var before = State {}
  before.tables.insert("1", anns_table())
  var after = copy before, tx = saved_state.fake_tx(user_id, Moment.epoch(), role)
  make_edit(edit after)
  saved_state.run_rules(before, after, edit tx)
  tx.broken_rule is none  // It's an Error, whose text() is the rule's message, or else its name.
}

test "only staff can set someone else's name" {
  expect is_allowed("ann", current => current.names.put("ann", "Ann"))
  expect not is_allowed("bo", current => current.names.put("ann", "Ann"))
  expect is_allowed("bo", Role.staff.rank(), current => current.names.put("ann", "Ann"))
}

test "nobody opens a table in someone else's name" {
  expect is_allowed("ann", current => current.tables.put("2", anns_table(code: "NEW")))
  expect not is_allowed("bo", current => current.tables.put("2", anns_table(code: "NEW")))
}

test "all that a guest can change at a table is their own seat" {
  expect is_allowed("cy", current => current.tables.put("1", anns_table(["ann", "bo", "cy"])))
  expect is_allowed(each("ann", "bo"), current => current.tables.put("1", anns_table(["ann"])))
  expect not is_allowed("cy", current => current.tables.put("1", anns_table(["ann", "cy"])))
  expect not is_allowed("bo", current => current.tables.put("1", anns_table(code: "NEW")))
  expect not is_allowed("bo", current => current.tables.remove("1"))
}

test "nobody has two seats at a table" {
  expect not is_allowed("bo", current => current.tables.put("1", anns_table(["ann", "bo", "bo"])))
}

// ## Games

// Returns the rule that `user_id` would break by saving `game` in place of `was`. Either may be
// none, for a game that's new or is cleared away. The first player is the table's host.
pub fn rule_broken(was: Game?, game: Game?, user_id: Str, now: Moment) -> Text? {
  seated = (was else game else never).players()
  var before = State {}
  before.tables.put("table", CardTable { ..anns_table(), host_id: seated[0].id, players: seated })
  if was is some(saved) { before.games.put("1", Private("table", saved)) }
  var after = copy before, tx = saved_state.fake_tx(user_id, now)
  if game is some(saved) {
    after.games.put("1", Private("table", saved))
  } else {
    after.games.remove("1")
  }

  saved_state.run_rules(before, after, edit tx)
  tx.broken_rule.map(rule => "{rule.text()}")
}

// Returns the rule that `user_id` would break by this move, in a game where Ann has folded and
// guessed her habit. It's `waited` since then. With `is_new`, the game is saved for the first time.
fn broken_by<E>(
  user_id: Str,
  waited: Duration = 0s,
  is_new: Bool = false,
  move: fn(edit Game) fails E,
) -> Text? {
  var played = game.sample()
  played.guess(0, :pair)
  played.choose(0, :fold)
  was = if is_new { none } else { some(copy played) }
  played.timed(Moment.epoch() + waited, move)
  rule_broken(was, played, user_id, Moment.epoch() + waited)
}

test "only the host starts a game" {
  expect broken_by("ann", is_new: true, _ => {}) is none
  expect broken_by("bo", is_new: true, _ => {}) == "only the host starts a game, or clears one away"
}

table rule_against(how: Cheat) -> (Str, Bool) {
  :still_an_ear                    => ("an ear twitches on exactly the hands that fit its habit", true)
  :fold_everyone                   => ("no chip is made or lost", true)
  :swap_cards or :take_back_a_fold => ("what has been dealt, chosen or stared never changes", false)
  :swap_habit_early                => ("a habit changes when it's been named, at the next deal", false)
}

test "each way to cheat breaks its rule" {
  for how in Cheat.all {
    (rule, is_new) = rule_against(how)
    expect broken_by("ann", is_new: is_new, played => game.cheat(edit played, how)) == rule
  }
}

test "nobody moves for another person, except to fold one who is away" {
  expect broken_by("bo", played => played.choose(1, :stay)) is none
  expect broken_by("cy", played => played.choose(1, :stay)) is not none
  expect broken_by("cy", played => played.guess(0, :odd)) is not none
  expect broken_by("cy", played => played.stare(1, Stare { target: 2, bet: :odd })) is not none
  expect broken_by("cy", 60s, played => played.hurry(2, Moment.epoch() + 60s)) is none
  expect broken_by("cy", 59s, played => played.hurry(2, Moment.epoch() + 60s)) is not none
}
