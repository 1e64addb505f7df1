// These tests break each rule in `State.rules` on purpose. The mutations never do, so nothing else
// would notice if a rule were weakened or removed. The cheats that change just a game are in
// game/fair_play.tests, which can reach inside one.
import ./game/game { at_table, players }
import ./game/player { house_id }

fn anns_table(ids: [Str] = ["ann", "bo"], code: Str = "CODE") -> CardTable {
  CardTable { name: "Fridays", host_id: "ann", code, players: players(ids) }
}

fn state_with(table: CardTable, playing: Game? = none) -> State {
  var state = State {}
  state.tables.insert("1", table)
  if playing is some(saved) { state.games.insert("game", Private("1", saved)) }
  state
}

// Returns the first rule that `user_id` would break by this edit.
fn rule_broken_in(
  before: State,
  user_id: Str,
  now: Moment = Moment.epoch(),
  role: Int = 0,
  make_edit: fn(edit State),
) -> Text? {
  var after = copy before, tx = saved_state.fake_tx(user_id, now, role)
  make_edit(edit after)
  saved_state.run_rules(before, after, edit tx)
  tx.broken_rule.map(rule => "{rule.text()}")
}

// Returns whether the rules let `user_id` make this edit while Ann hosts a table for Bo.
fn is_allowed(user_id: Str, role: Int = 0, make_edit: fn(edit State)) -> Bool {
  rule_broken_in(state_with(anns_table()), user_id, role: role, make_edit) is none
}

test "only staff can set someone else's name" {
  expect is_allowed("ann", current => current.names.put("ann", "Ann"))
  expect not is_allowed("bo", current => current.names.put("ann", "Ann"))
  expect is_allowed("bo", Role.staff.rank(), current => current.names.put("ann", "Ann"))
}

test "nobody opens a table in someone else's name" {
  expect is_allowed("ann", current => current.tables.put("2", anns_table(["ann"], code: "NEW")))
  expect not is_allowed("bo", current => current.tables.put("2", anns_table(["bo"], code: "NEW")))
}

test "only the host hands a table on, and just as it is" {
  bos = CardTable { ..anns_table(), host_id: "bo" }
  expect is_allowed("ann", current => current.tables.put("1", bos))
  expect not is_allowed(each("bo", house_id), current => current.tables.put("1", bos))
  expect not is_allowed("ann", current => current.tables.put("1", CardTable { ..bos, code: "NEW" }))
}

test "a table's host is a person who is seated there" {
  expect not is_allowed("ann", current => current.tables.put("1", anns_table(["bo"])))

  table = anns_table_with(Player.of(:hazel))
  handed = CardTable { ..table, host_id: each("cy", "regular-hazel") }
  expect rule_broken_in(state_with(table), "ann", current => current.tables.put("1", handed))
    == "a table's host is a person who is seated there"
}

test "all that a guest can change at a table is their own seat" {
  expect is_allowed("cy", current => current.tables.put("1", anns_table(["ann", "bo", "cy"])))
  expect is_allowed(each("ann", "bo"), current => current.tables.put("1", anns_table(["ann"])))
  expect not is_allowed("cy", current => current.tables.put("1", anns_table(["ann", "cy"])))
  expect not is_allowed("bo", current => current.tables.put("1", anns_table(code: "NEW")))
  expect not is_allowed("bo", current => current.tables.remove("1"))
}

test "nobody has two seats at a table" {
  expect not is_allowed("bo", current => current.tables.put("1", anns_table(["ann", "bo", "bo"])))
}

test "nobody seats another person" {
  expect not is_allowed("ann", current => current.tables.put("1", anns_table(["ann", "bo", "cy"])))
  expect not is_allowed("ann", current => current.tables.put("2", anns_table(code: "NEW")))
  with_regular = CardTable { ..anns_table(), players: anns_table().players + [Player.of(:hazel)] }
  expect is_allowed("ann", current => current.tables.put("1", with_regular))
}

test "no person's seat is passed off as a regular's, which the house would play" {
  disguised = Player { id: each("ann", "cy"), name: "Hazel", regular: :hazel }
  table = CardTable { ..anns_table(), players: players(["bo"]) + [disguised] }
  expect not is_allowed("ann", current => current.tables.put("1", table))
}

// Ann's table, with one more player after her and Bo.
fn anns_table_with(player: Player) -> CardTable {
  CardTable { ..anns_table(), players: anns_table().players + [player] }
}

test "nobody sits down under a name that's taken" {
  (name, is_free) = each(("Bo 2", true), ("bo", false), (" BO ", false), ("You", false))
  table = anns_table_with(Player { id: "cy", name })
  expect is_allowed("cy", current => current.tables.put("1", table)) == is_free

  own = CardTable { ..anns_table(code: "NEW"), players: [Player { id: "ann", name: "you" }] }
  expect not is_allowed("ann", current => current.tables.put("2", own))
}

test "a regular has their own name, and a number only if they need one" {
  table = anns_table_with(Player { ..Player.of(:hazel), name: each("Hazel 2", "Cy") })
  expect not is_allowed("ann", current => current.tables.put("1", table))
}

test "a player keeps their name for as long as their seat" {
  table = CardTable { ..anns_table(), players: players(["ann"]) + [Player { id: "bo", name: "B" }] }
  expect not is_allowed(each("ann", "bo"), current => current.tables.put("1", table))
}

test "a table that was saved with two of one name can still change, and seat a third" {
  sams = [Player { id: "ann", name: "Sam" }, Player { id: "bo", name: "Sam" }]
  before = state_with(CardTable { ..anns_table(), players: sams })
  third = Player { id: "cy", name: "Sam" }.joining(sams)
  table = CardTable { ..anns_table(), players: sams + [third] }
  expect rule_broken_in(before, "cy", current => current.tables.put("1", table)) is none
  expect third.name == "Sam 2"
}

// ## Games

// Returns whether the rules let Ann make this edit while her table plays the sample game, which Di
// has come too late for.
fn is_allowed_in_play(make_edit: fn(edit State)) -> Bool {
  before = state_with(in_play(["ann", "bo", "cy", "di"]), game.sample())
  rule_broken_in(before, "ann", make_edit) is none
}

fn in_play(ids: [Str]) -> CardTable { CardTable { ..anns_table(ids), game_id: "game" } }

test "a table keeps its game until it's over, and loses no player behind its back" {
  expect is_allowed_in_play(current => current.tables.put("1", in_play(["ann", "bo", "cy"])))
  expect not is_allowed_in_play(current => current.tables.put("1", in_play(["ann", "bo", "di"])))
  expect not is_allowed_in_play(current => current.tables.put("1", anns_table(["ann", "bo", "cy"])))
  expect not is_allowed_in_play(current => current.tables.remove("1"))
}

test "a game isn't moved to another table, or dealt to anyone but those at its own" {
  expect not is_allowed_in_play(current => current.games.put("game", Private("2", game.sample())))
  expect not is_allowed_in_play(current => current.games.put("next", Private("1", game.sample())))
}

test "nobody leaves a game and keeps their seat at its table" {
  var left = game.sample()
  left.leave("cy")
  expect not is_allowed_in_play(current => current.games.put("game", Private("1", left)))
  expect is_allowed_in_play(current => {
    current.games.put("game", Private("1", left))
    current.tables.put("1", in_play(["ann", "bo", "di"]))
  })
}

test "nobody sits down under the name of someone who has left the game" {
  var left = game.sample()
  left.leave("cy")
  before = state_with(in_play(["ann", "bo"]), left)
  (name, is_free) = each(("CY", false), ("CY 2", true))
  table = CardTable { ..in_play([]), players: players(["ann", "bo"]) + [Player { id: "di", name }] }
  broken = rule_broken_in(before, "di", current => current.tables.put("1", table))
  expect (broken is none) == is_free
}

// Returns the rule that `user_id` would break by saving `game` in place of `was`. Either may be
// none, for a game that's new or is cleared away. The first player is the table's host.
pub fn rule_broken(was: Game?, game: Game?, user_id: Str, now: Moment) -> Text? {
  first = was else game else never
  table = CardTable { ..anns_table(), host_id: first.players()[0].id, players: at_table(first) }
  rule_broken_in(state_with(table, was), user_id, now, current => {
    if game is some(saved) {
      current.games.put("game", Private("1", saved))
      current.tables.put("1", CardTable { ..table, players: at_table(saved) })
    } else {
      current.games.remove("game")
    }
  })
}
