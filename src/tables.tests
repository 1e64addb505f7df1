import sim
import test_tabs { becomes_true, css, open_tab }
import server/scenarios { kill, start }
import ./account { joined }
import ./games
import ./main { play, race }
import ./playing
import ./scenes { id_in_seat, party_of, seated_party, table_for }
import ./seats

with scenarios

test "a host sees their own tables, newest first, and nobody else does" with test_tabs {
  play(() => {
    ann = joined("Ann")
    _ = ann.send(Server.tables.open("Mondays"))
    _ = ann.send(Server.tables.open("Fridays"))
    expect ann.open_tab("/").texts(css(".table-list h2")) == ["Fridays", "Mondays"]
    expect joined("Bo").open_tab("/").has_text(css("main"), "You aren't at a table yet.")
  })
}

test "a table is opened once, even if that's sent again after a restart" {
  play(() => {
    ann = joined("Ann")
    same_call = ann.with_header("idempotency-key", "k1")
    _ = same_call.send(Server.tables.open("Fridays"))
    kill()
    start([])
    _ = same_call.send(Server.tables.open("Fridays"))
    expect ann.send(Server.tables.mine()).size == 1
  })
}

test "nobody hosts more than 20 tables" {
  play(() => {
    ann = joined("Ann")
    for _ in 0..20 { _ = ann.send(Server.tables.open("Fridays")) }
    expect ann.send(Server.tables.open("One more")) fails e and e.message.contains("Close one")
  })
}

test "a visitor can read the rules, and a player can without leaving their screen" with test_tabs {
  play(() => {
    for tab in [open_tab("/"), joined("Ann").open_tab("/")] {
      tab.click("How to play")
      expect tab.count(css(".habits li")) == 12
      expect tab.has_text(css(".rules"), "take 2 chips from them if you're right, and pay them 3")
      expect tab.has_text(css(".rules"), "regulars sometimes feint or hold back")
      expect tab.has_text(css(".rules"), "counts those that they made at a twitching ear")
      expect tab.has_text(css(".rules"), "you're dealt in at the next hand with 50 chips")
      expect tab.has_text(css(".rules"), "to just those who were dealt into its final hand")
    }
  })
}

// ## Handing the table on

test "a table goes only from its host, to another person there who hosts fewer than 20" {
  play(() => {
    (ann, bo, cy, di) = (joined("Ann"), joined("Bo"), joined("Cy"), joined("Di"))
    id = table_for([copy ann, copy bo, copy cy])
    ann.send(Server.seats.add_regular(id))
    [anns, bos, cys, brambles] = [0, 1, 2, 3].map(seat => id_in_seat(ann, id, seat)) else never
    dis = id_in_seat(di, table_for([copy di]), 0)
    for _ in 0..19 { _ = bo.send(Server.tables.open("Bo's")) }
    twentieth = bo.send(Server.tables.open("Bo's"))

    for (heir, reason) in [
      (brambles, "A regular can't host a table."),
      (dis, "They don't have a seat at this table."),
      (anns, "You're already the host."),
      (bos, "Bo already hosts 20 tables."),
    ] {
      expect ann.send(Server.tables.hand_over(id, heir)) fails e and e.message == reason
    }

    for heir in [bos, cys] {
      expect bo.send(Server.tables.hand_over(id, heir)) fails e and e.kind is :forbidden
    }

    bo.send(Server.tables.close(twentieth))
    ann.send(Server.tables.hand_over(id, bos))
    expect bo.send(Server.tables.open("One more")) fails e and e.message.contains("Close one")
  })
}

test "handing a table on in mid-hand changes its host, and nothing else" {
  play(() => {
    party = party_of(["Ann", "Bo", "Cy"])
    (ann, cy, id) = (party.people[0], party.people[2], party.table_id)
    ann.send(Server.playing.choose(party.hand(), :stay))
    (was, seen) = (ann.send(Server.tables.lobby(id)), [0, 1, 2].map(seat => party.seen(seat)))

    ann.send(Server.tables.hand_over(id, was.guests[2].id))
    guests = was.guests.map(guest => Guest { ..guest, is_host: guest.name == "Cy" })
    expect ann.send(Server.tables.lobby(id)) == Lobby { ..was, is_host: false, guests }
    expect [0, 1, 2].map(seat => party.seen(seat)) == seen

    party.play_out()
    for call in [
      Server.seats.remove(id, was.guests[1].id),
      Server.games.end_early(party.hand()),
      Server.tables.hand_over(id, was.guests[0].id),
    ] {
      expect ann.send(call) fails e and e.kind is :forbidden
    }

    cy.send(Server.games.end_early(party.hand()))
    ann.send(Server.seats.leave(id))
  })
}

test "someone who leaves just as they're handed the table either hosts it or has gone" (
  seed: sim.Seed,
) {
  play(() => {
    people = [joined("Ann"), joined("Bo")]
    id = table_for(people)
    moves = [Server.tables.hand_over(id, id_in_seat(people[0], id, 1)), Server.seats.leave(id)]
    replies = race(seed, 2, i => people[i].post_call(moves[i]))
    hosting = people[0].send(Server.tables.lobby(id)).guests.map(guest => guest.is_host)
    if replies[1].contains("The host can't leave") {
      expect hosting == [false, true]
    } else {
      expect hosting == [true] and replies[0].contains("They don't have a seat")
    }
  })
}

test "the host is asked before the table is handed on, and everyone sees who has it"
    with test_tabs {
  play(() => {
    party = seated_party(["Ann", "Bo"])
    (ann, bo) = (party.tab(0), party.tab(1))
    ann.click("Add a regular")
    expect not ann.is_visible("Make Bramble the host")
    for answer in ["Cancel", "Hand it over"] {
      expect ann.texts(css(".seat-list small")) == ["Host", "Guest", "House regular"]
      ann.click("Make Bo the host")
      ann.click(answer)
    }

    expect ann.texts(css(".seat-list small")) == ["You", "Host", "House regular"]
    expect ann.is_visible("Leave this table") and not ann.is_visible("Deal the first hand")
    expect becomes_true(2s, () => bo.is_visible("Make Ann the host"))
  })
}
