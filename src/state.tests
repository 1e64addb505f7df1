// These tests break each rule in `State.rules` on purpose. The mutations never do, so nothing else
// would notice if a rule were weakened or removed.

import ../share/moves { Stare }
import ./game/game { Cheat, at_table }
import ./game/player { house_id }

fn players(ids: [Str]) -> List<Player> { ids.map(id => Player { id, name: id }) }

fn anns_table(ids: [Str] = ["ann", "bo"], code: Str = "CODE") -> CardTable {
  CardTable { name: "Fridays", host_id: "ann", code, players: players(ids) }
}

// Returns whether the rules let `user_id` make this edit, starting from a State in which Ann hosts
// a table for Bo.
fn is_allowed(user_id: Str, role: Int = 0, make_edit: fn(edit State)) -> Bool {
  var before = State {}
  before.tables.insert("1", anns_table())
  var after = copy before, tx = saved_state.fake_tx(user_id, Moment.epoch(), role)
  make_edit(edit after)
  saved_state.run_rules(before, after, edit tx)
  tx.broken_rule is none  // It's an Error, whose text() is the rule's message, or else its name.
}

test "only staff can set someone else's name" {
  expect is_allowed("ann", current => current.names.put("ann", "Ann"))
  expect not is_allowed("bo", current => current.names.put("ann", "Ann"))
  expect is_allowed("bo", Role.staff.rank(), current => current.names.put("ann", "Ann"))
}

test "nobody opens a table in someone else's name" {
  expect is_allowed("ann", current => current.tables.put("2", anns_table(["ann"], code: "NEW")))
  expect not is_allowed("bo", current => current.tables.put("2", anns_table(["bo"], code: "NEW")))
}

test "only the host hands a table on, and just as it is" {
  bos = CardTable { ..anns_table(), host_id: "bo" }
  expect is_allowed("ann", current => current.tables.put("1", bos))
  expect not is_allowed(each("bo", house_id), current => current.tables.put("1", bos))
  expect not is_allowed("ann", current => current.tables.put("1", CardTable { ..bos, code: "NEW" }))
}

test "a table's host is a person who is seated there" {
  expect not is_allowed("ann", current => current.tables.put("1", anns_table(["bo"])))

  var before = State {}
  before.tables.insert("1", anns_table_with(Player.of(:hazel)))
  host_id = each("cy", "regular-hazel")
  var after = copy before, tx = saved_state.fake_tx("ann", Moment.epoch())
  after.tables.put("1", CardTable { ..anns_table_with(Player.of(:hazel)), host_id })
  saved_state.run_rules(before, after, edit tx)
  expect tx.broken_rule?.text() == "a table's host is a person who is seated there"
}

test "all that a guest can change at a table is their own seat" {
  expect is_allowed("cy", current => current.tables.put("1", anns_table(["ann", "bo", "cy"])))
  expect is_allowed(each("ann", "bo"), current => current.tables.put("1", anns_table(["ann"])))
  expect not is_allowed("cy", current => current.tables.put("1", anns_table(["ann", "cy"])))
  expect not is_allowed("bo", current => current.tables.put("1", anns_table(code: "NEW")))
  expect not is_allowed("bo", current => current.tables.remove("1"))
}

test "nobody has two seats at a table" {
  expect not is_allowed("bo", current => current.tables.put("1", anns_table(["ann", "bo", "bo"])))
}

test "nobody seats another person" {
  expect not is_allowed("ann", current => current.tables.put("1", anns_table(["ann", "bo", "cy"])))
  expect not is_allowed("ann", current => current.tables.put("2", anns_table(code: "NEW")))
  with_regular = CardTable { ..anns_table(), players: anns_table().players + [Player.of(:hazel)] }
  expect is_allowed("ann", current => current.tables.put("1", with_regular))
}

test "no person's seat is passed off as a regular's, which the house would play" {
  disguised = Player { id: each("ann", "cy"), name: "Hazel", regular: :hazel }
  table = CardTable { ..anns_table(), players: players(["bo"]) + [disguised] }
  expect not is_allowed("ann", current => current.tables.put("1", table))
}

// Ann's table, with one more player after her and Bo.
fn anns_table_with(player: Player) -> CardTable {
  CardTable { ..anns_table(), players: anns_table().players + [player] }
}

test "nobody sits down under a name that's taken" {
  (name, is_free) = each(("Bo 2", true), ("bo", false), (" BO ", false), ("You", false))
  table = anns_table_with(Player { id: "cy", name })
  expect is_allowed("cy", current => current.tables.put("1", table)) == is_free

  own = CardTable { ..anns_table(code: "NEW"), players: [Player { id: "ann", name: "you" }] }
  expect not is_allowed("ann", current => current.tables.put("2", own))
}

test "a regular has their own name, and a number only if they need one" {
  table = anns_table_with(Player { ..Player.of(:hazel), name: each("Hazel 2", "Cy") })
  expect not is_allowed("ann", current => current.tables.put("1", table))
}

test "a player keeps their name for as long as their seat" {
  table = CardTable { ..anns_table(), players: players(["ann"]) + [Player { id: "bo", name: "B" }] }
  expect not is_allowed(each("ann", "bo"), current => current.tables.put("1", table))
}

test "a table that was saved with two of one name can still change, and seat a third" {
  sams = [Player { id: "ann", name: "Sam" }, Player { id: "bo", name: "Sam" }]
  var before = State {}
  before.tables.insert("1", CardTable { ..anns_table(), players: sams })
  var after = copy before, tx = saved_state.fake_tx("cy", Moment.epoch())
  third = Player { id: "cy", name: "Sam" }.joining(sams)
  after.tables.put("1", CardTable { ..anns_table(), players: sams + [third] })
  saved_state.run_rules(before, after, edit tx)
  expect tx.broken_rule is none and third.name == "Sam 2"
}

// ## Games

// Returns whether the rules let Ann make this edit while her table plays the sample game, which Di
// has come too late for.
fn is_allowed_in_play(make_edit: fn(edit State)) -> Bool {
  var before = State {}
  before.tables.insert("1", in_play(["ann", "bo", "cy", "di"]))
  before.games.insert("game", Private("1", game.sample()))
  var after = copy before, tx = saved_state.fake_tx("ann", Moment.epoch())
  make_edit(edit after)
  saved_state.run_rules(before, after, edit tx)
  tx.broken_rule is none
}

fn in_play(ids: [Str]) -> CardTable { CardTable { ..anns_table(ids), game_id: "game" } }

test "a table keeps its game until it's over, and loses no player behind its back" {
  expect is_allowed_in_play(current => current.tables.put("1", in_play(["ann", "bo", "cy"])))
  expect not is_allowed_in_play(current => current.tables.put("1", in_play(["ann", "bo", "di"])))
  expect not is_allowed_in_play(current => current.tables.put("1", anns_table(["ann", "bo", "cy"])))
  expect not is_allowed_in_play(current => current.tables.remove("1"))
}

test "a game isn't moved to another table, or dealt to anyone but those at its own" {
  expect not is_allowed_in_play(current => current.games.put("game", Private("2", game.sample())))
  expect not is_allowed_in_play(current => current.games.put("next", Private("1", game.sample())))
}

test "nobody leaves a game and keeps their seat at its table" {
  var left = game.sample()
  left.leave("cy")
  expect not is_allowed_in_play(current => current.games.put("game", Private("1", left)))
  expect is_allowed_in_play(current => {
    current.games.put("game", Private("1", left))
    current.tables.put("1", in_play(["ann", "bo", "di"]))
  })
}

test "nobody sits down under the name of someone who has left the game" {
  var left = game.sample(), before = State {}
  left.leave("cy")
  before.tables.insert("1", in_play(["ann", "bo"]))
  before.games.insert("game", Private("1", left))
  (name, is_free) = each(("CY", false), ("CY 2", true))
  seated = players(["ann", "bo"]) + [Player { id: "di", name }]
  var after = copy before, tx = saved_state.fake_tx("di", Moment.epoch())
  after.tables.put("1", CardTable { ..in_play([]), players: seated })
  saved_state.run_rules(before, after, edit tx)
  expect (tx.broken_rule is none) == is_free
}

// Returns the rule that `user_id` would break by saving `game` in place of `was`. Either may be
// none, for a game that's new or is cleared away. The first player is the table's host.
pub fn rule_broken(was: Game?, game: Game?, user_id: Str, now: Moment) -> Text? {
  first = was else game else never
  table = CardTable { ..anns_table(), host_id: first.players()[0].id, players: at_table(first) }
  var before = State {}
  before.tables.put("table", table)
  if was is some(saved) { before.games.put("1", Private("table", saved)) }
  var after = copy before, tx = saved_state.fake_tx(user_id, now)
  if game is some(saved) {
    after.games.put("1", Private("table", saved))
    after.tables.put("table", CardTable { ..table, players: at_table(saved) })
  } else {
    after.games.remove("1")
  }

  saved_state.run_rules(before, after, edit tx)
  tx.broken_rule.map(rule => "{rule.text()}")
}

// Returns the rule that `user_id` would break by this move, in a game where Ann has folded and
// guessed her habit. It's `waited` since then. With `is_earlier`, the move has somehow been saved
// already, and Ann's next one is judged, which leaves only the invariants to notice.
fn broken_by<E>(
  user_id: Str,
  waited: Duration = 0s,
  is_earlier: Bool = false,
  move: fn(edit Game) fails E,
) -> Text? {
  var played = game.sample()
  played.guess(0, :pair)
  played.choose(0, :fold)
  var was = copy played
  played.timed(Moment.epoch() + waited, move)
  if is_earlier {
    was = played
    played.guess(0, :odd)
  }

  rule_broken(was, played, user_id, Moment.epoch() + waited)
}

test "only the host starts a game" {
  expect rule_broken(none, game.sample(), "ann", Moment.epoch()) is none
  expect rule_broken(none, game.sample(), "bo", Moment.epoch()) == "only the host starts a game"
}

table rule_against(how: Cheat) -> (Str, Bool) {
  :still_an_ear                    => ("an ear twitches on exactly the hands that fit its habit", true)
  :fold_everyone                   => ("no chip is made or lost", true)
  :swap_cards or :take_back_a_fold => ("what has been dealt, chosen or stared never changes", false)
  :swap_habit_early                => ("a habit changes when it's been named, at the next deal", false)
}

test "each way to cheat breaks its rule" {
  for how in Cheat.all {
    (rule, is_earlier) = rule_against(how)
    expect broken_by("ann", is_earlier: is_earlier, played => game.cheat(edit played, how)) == rule
  }
}

test "nobody moves for another person, except to fold one who is away" {
  expect broken_by("bo", played => played.choose(1, :stay)) is none
  expect broken_by("cy", played => played.choose(1, :stay)) is not none
  expect broken_by("cy", played => played.guess(0, :odd)) is not none
  expect broken_by("cy", played => played.stare(1, Stare { target: 2, bet: :odd })) is not none
  expect broken_by("cy", 60s, played => played.hurry(2, Moment.epoch() + 60s)) is none
  expect broken_by("cy", 59s, played => played.hurry(2, Moment.epoch() + 60s)) is not none
}
