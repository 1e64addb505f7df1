// These tests break each rule in `State.rules` on purpose. The mutations never do, so nothing else
// would notice if a rule were weakened or removed.

fn players(ids: [Str]) -> List<Player> { ids.map(id => Player { id, name: id }) }

fn anns_table(ids: [Str] = ["ann", "bo"], code: Str = "CODE") -> CardTable {
  CardTable { name: "Fridays", host_id: "ann", code, players: players(ids) }
}

// Returns whether the rules let `user_id` make this edit, starting from a State in which Ann hosts
// a table for Bo.
fn is_allowed(user_id: Str, role: Int = 0, make_edit: fn(edit State)) -> Bool {
  var before = State {}
  before.tables.insert("1", anns_table())
  var after = copy before, tx = saved_state.fake_tx(user_id, Moment.epoch(), role)
  make_edit(edit after)
  saved_state.run_rules(before, after, edit tx)
  tx.broken_rule is none  // It's an Error, whose text() is the rule's message, or else its name.
}

test "only staff can set someone else's name" {
  expect is_allowed("ann", current => current.names.put("ann", "Ann"))
  expect not is_allowed("bo", current => current.names.put("ann", "Ann"))
  expect is_allowed("bo", Role.staff.rank(), current => current.names.put("ann", "Ann"))
}

test "nobody opens a table in someone else's name" {
  expect is_allowed("ann", current => current.tables.put("2", anns_table(code: "NEW")))
  expect not is_allowed("bo", current => current.tables.put("2", anns_table(code: "NEW")))
}

test "all that a guest can change at a table is their own seat" {
  expect is_allowed("cy", current => current.tables.put("1", anns_table(["ann", "bo", "cy"])))
  expect is_allowed(each("ann", "bo"), current => current.tables.put("1", anns_table(["ann"])))
  expect not is_allowed("cy", current => current.tables.put("1", anns_table(["ann", "cy"])))
  expect not is_allowed("bo", current => current.tables.put("1", anns_table(code: "NEW")))
  expect not is_allowed("bo", current => current.tables.remove("1"))
}

test "nobody has two seats at a table" {
  expect not is_allowed("bo", current => current.tables.put("1", anns_table(["ann", "bo", "bo"])))
}
