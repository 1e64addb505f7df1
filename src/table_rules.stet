// How a table may change. `State.rules` runs these after every change.
part of state

// Who comes to host a table.
fn host_rules(before: State, after: State, edit tx: saved_state.Tx) {
  is_own_table = after.tables.all_changes(before.tables, (_, old_table, new_table) => {
    (none, some(table)) = (old_table, new_table) else return true
    table.host_id == tx.user_id
  })

  kept_hosts = tx.keeps_rule("nobody opens a table in someone else's name", is_own_table)
  proved require kept_hosts

  is_handed_on = after.tables.all_changes(before.tables, (_, old_table, new_table) => {
    (some(was), some(table)) = (old_table, new_table) else return true
    table.host_id == was.host_id
      or (was.host_id == tx.user_id and table == CardTable { ..was, host_id: table.host_id })
  })

  kept_handing = tx.keeps_rule("only the host hands a table on, and just as it is", is_handed_on)
  proved require kept_handing
}

// Who takes a seat, and what a guest may do with theirs.
fn seat_rules(before: State, after: State, edit tx: saved_state.Tx) {
  is_own_seat = after.tables.all_changes(before.tables, (_, old_table, new_table) => {
    previous = old_table else return true
    previous.host_id == tx.user_id
      or (new_table is some(table) and only_seat_differs(previous, table, tx.user_id))
  })

  kept_seats =
    tx.keeps_rule("all that a guest can change at a table is their own seat", is_own_seat)
  proved require kept_seats

  has_one_seat = after.tables.all_new_values(
    before.tables,
    table => table.players.map(player => player.id),
    ids => Set.of(ids).size == ids.size,
  )
  tx.guard_rule("nobody has two seats at a table", has_one_seat)

  sits_down_freely = all_new_seats(before, after, (player, were_seated, dealt_in, _) => {
    (player.id == tx.user_id and player.regular is none)
      or (player.regular is some(regular)
        and player == Player.of(regular).joining_game(were_seated, dealt_in))
  })

  kept_seating = tx.keeps_rule("nobody seats another person", sits_down_freely)
  proved require kept_seating
}

// The name that goes with a seat. One that was taken before names had to differ is let be.
fn name_rules(before: State, after: State, edit tx: saved_state.Tx) {
  keeps_name = all_new_seats(before, after, (player, were_seated, _, _) => {
    were_seated.all(other => other.id != player.id)
  })

  kept_names = tx.keeps_rule("a player keeps their name for as long as their seat", keeps_name)
  proved require kept_names

  has_own_name = all_new_seats(before, after, (player, _, dealt_in, seated) => {
    not is_same_name(player.name, "you")
      and seated.all(other => other.id == player.id or not is_same_name(player.name, other.name))
      and dealt_in.all(other => other.id == player.id or not is_same_name(player.name, other.name))
  })

  kept_apart = tx.keeps_rule("nobody sits down under a name that's taken", has_own_name)
  proved require kept_apart
}

// Tests each seat that the change adds or edits, with those who were at its table, those who have
// been dealt into a game that's under way there, and those who are at it now.
fn all_new_seats(
  before: State,
  after: State,
  holds: fn(Player, [Player], [Player], [Player]) -> Bool,
) -> Bool {
  after.tables.all_changes(before.tables, (_, old_table, new_table) => {
    table = new_table else return true
    were_seated: List<Player> = old_table?.players else []
    dealt_in = dealt_into(before, old_table?.game_id)
    table.players.all(
      player => were_seated.has(player) or holds(player, were_seated, dealt_in, table.players)
    )
  })
}

fn dealt_into(state: State, game_id: Text?) -> List<Player> {
  stored = state.games.get(game_id else return []) else return []
  if opened(stored).is_over { [] } else { opened(stored).players() }
}

fn only_seat_differs(a: CardTable, b: CardTable, player_id: Str) -> Bool {
  CardTable { ..a, players: a.players.filter(player => player.id != player_id) }
    == CardTable { ..b, players: b.players.filter(player => player.id != player_id) }
}
