import tasks
import test_tabs { BrowserTab }
import server/scenarios { TestClient, kill }
import ../share/moves { Choice }
import ./account { joined, signed_in }
import ./main { play }
import ./playing
import ./seats { code_of, id_in_seat, table_for }
import ./tables

with scenarios

// People who are playing a game together, by seat. The first is the host.
pub data Party { table_id: Text, people: List<TestClient> }

pub fn party_of(names: [Str]) -> Party {
  people = names.map(name => joined(name))
  table_id = table_for(people)
  people[0].send(Server.games.start(table_id, :short))
  Party { table_id, people }
}

pub fn Party.seen(self, seat: Int) -> SeenGame {
  @people[seat].send(Server.games.latest(@table_id)) else panic("they weren't dealt in")
}

pub fn Party.sight(self, seat: Int) -> Sight { @seen(seat).sight }

pub fn Party.hand(self) -> HandId { @seen(0).hand_id }

pub fn Party.tab(self, seat: Int) -> BrowserTab { @people[seat].open_tab("/tables/{@table_id}") }

pub fn Party.play_out(self, choice: Choice = :stay) {
  while @sight(0).hand.turn is some(seat) {
    @people[seat].send(Server.playing.choose(@hand(), choice))
  }
}

pub fn Party.next_hand(self) {
  @play_out()
  hand = @hand()
  for person in @people { person.send(Server.playing.get_ready(hand)) }
}

test "in a whole game, each ear twitches just as its habit says, and every chip is kept" {
  play(() => {
    party = party_of(["ann", "bo", "cy"])
    for _ in 0..12 { party.next_hand() }
    last = party.sight(0)
    expect last.is_over and last.seats.sum(seat => seat.chips) == 150
    for hand in last.past + [last.hand] {
      for seat in 1..3 {
        (holding, habit) = (hand.holdings[seat], last.seats[seat].last_habit else never)
        expect holding.twitches == habit.fits(holding.cards else never)
      }
    }
  })
}

test "only the host starts or ends a game, and not alone or twice" {
  play(() => {
    party = party_of(["ann", "bo"])
    (ann, bo, id) = (party.people[0], party.people[1], party.table_id)
    expect ann.send(Server.games.start(id, :long)) fails e and e.message.contains("already started")
    party.play_out()
    expect bo.send(Server.games.end_early(party.hand())) fails e and e.kind is :forbidden
    ann.send(Server.games.end_early(party.hand()))
    expect bo.send(Server.games.start(id, :long)) fails e and e.kind is :forbidden
    bo.send(Server.seats.leave(id))
    expect ann.send(Server.games.start(id, :long)) fails e and e.message.contains("two players")
  })
}

test "a latecomer, a stranger and an admin can neither watch nor play" {
  play(() => {
    (party, late) = (party_of(["ann", "bo"]), joined("cy"))
    _ = late.send(Server.seats.join(code_of(party.people[0], party.table_id)))
    expect late.send(Server.games.latest(party.table_id)) is none
    for outsider in [joined("mal"), signed_in("admin")] {
      expect outsider.send(Server.games.latest(party.table_id)) fails e and e.kind is :not_found
      expect outsider.send(Server.playing.choose(party.hand(), :fold)) fails e
        and e.kind is :not_found
    }

    expect late.send(Server.playing.choose(party.hand(), :fold)) fails e and e.kind is :not_found
    late.send(Server.seats.leave(party.table_id))
  })
}

test "during a game no player leaves or is removed, and the table stays open" {
  play(() => {
    party = party_of(["ann", "bo"])
    (ann, bo, id) = (party.people[0], party.people[1], party.table_id)
    expect bo.send(Server.seats.leave(id)) fails e and e.message.contains("keeps their seat")
    expect ann.send(Server.seats.remove(id, id_in_seat(ann, id, 1))) fails e
      and e.message.contains("keeps their seat")
    expect ann.send(Server.tables.close(id)) fails e and e.message.contains("End the game")
  })
}

test "a move from an earlier hand or game is refused" {
  play(() => {
    party = party_of(["ann", "bo"])
    (ann, bo, first) = (party.people[0], party.people[1], party.hand())
    party.next_hand()
    expect bo.send(Server.playing.choose(first, :fold)) fails e and e.message.contains("next hand")
    party.play_out()
    ann.send(Server.games.end_early(party.hand()))
    ann.send(Server.games.start(party.table_id, :usual))
    expect ann.send(Server.playing.choose(first, :fold)) fails e and e.message.contains("a new one")
    expect party.sight(0).length == 20
  })
}

test "one hand is dealt when everyone gets ready at once" {
  play(() => {
    simulate(only: [], () => {
      party = party_of(["ann", "bo", "cy"])
      party.play_out()
      hand = party.hand()
      _ = tasks.map_index(6, i => party.people[i % 3].post_call(Server.playing.get_ready(hand)))
      expect party.hand().number == 2 and party.sight(0).seats.all(seat => not seat.is_ready)
    })
  })
}

test "a game goes on where it was after the server is killed" {
  play(() => {
    party = party_of(["ann", "bo"])
    party.next_hand()
    party.people[1].send(Server.playing.choose(party.hand(), :stay))
    before = party.sight(0)
    kill()
    scenarios.start([])
    expect party.sight(0) == before
  })
}
