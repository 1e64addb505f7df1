import sim
import test_tabs { css }
import server/scenarios { TestClient, kill }
import ../share/habits { Cards, Habit }
import ../share/moves { Mark, Stare }
import ./account { joined, signed_in }
import ./main { play, race }
import ./playing
import ./scenes { Party, code_of, id_in_seat, party_of, seated_party }
import ./seats
import ./tables

with scenarios

test "in a whole game, each ear twitches just as its habit says, and every chip is kept" {
  play(() => {
    party = party_of(["Ann", "Bo", "Cy"])
    for _ in 0..12 { party.next_hand() }
    last = party.sight(0)
    expect last.is_over and last.seats.sum(seat => seat.chips) == 150
    for hand in last.past + [last.hand] {
      for seat in 1..3 {
        (holding, habit) = (hand.holdings[seat], last.seats[seat].last_habit else never)
        expect holding.twitches == habit.fits(holding.cards else never)
      }
    }
  })
}

test "each game has a shuffle of its own, in which a rival's habit doesn't give yours away" {
  play(() => {
    party = party_of(["Ann", "Bo"])
    var gaps = Set<Int>(), hands = Set<Cards>()
    for _ in 0..20 {
      hands.add(party.cards_of(0))
      party.play_out()
      party.people[0].send(Server.games.end_early(party.hand()))
      [anns, bos] = party.sight(0).seats.filter_map(seat => seat.last_habit) else never
      gaps.add((Int(anns) - Int(bos)).floor_mod(Habit.all.size))
      party.people[0].send(Server.games.start(party.table_id, :short))
    }

    // A fair shuffle fails this about once in a billion runs.
    expect gaps.size > 3 and hands.size > 3
  })
}

test "only the host starts or ends a game, and not alone or twice" {
  play(() => {
    party = party_of(["Ann", "Bo"])
    (ann, bo, id) = (party.people[0], party.people[1], party.table_id)
    expect ann.send(Server.games.start(id, :long)) fails e and e.message.contains("already started")
    party.play_out()
    expect bo.send(Server.games.end_early(party.hand())) fails e and e.kind is :forbidden
    ann.send(Server.games.end_early(party.hand()))
    expect bo.send(Server.games.start(id, :long)) fails e and e.kind is :forbidden
    bo.send(Server.seats.leave(id))
    expect ann.send(Server.games.start(id, :long)) fails e and e.message.contains("two players")
  })
}

test "a latecomer, a stranger and an admin can neither watch nor play" {
  play(() => {
    (party, late) = (party_of(["Ann", "Bo"]), joined("Cy"))
    _ = late.send(Server.seats.join(party.code()))
    expect late.send(Server.games.latest(party.table_id)) is none
    for outsider in [joined("Mal"), signed_in("admin")] {
      expect outsider.send(Server.games.latest(party.table_id)) fails e and e.kind is :not_found
      expect outsider.send(Server.playing.choose(party.hand(), :fold)) fails e
        and e.kind is :not_found
    }

    expect late.send(Server.playing.choose(party.hand(), :fold)) fails e and e.kind is :not_found
    late.send(Server.seats.leave(party.table_id))
  })
}

// Everything that someone can ask about the party's table or try in its game, with a move for each
// of these hands, and the status and body of each answer.
fn answers_to(asker: TestClient, party: Party, numbers: [Int]) -> List<(Int, Text)> {
  (ann, id, game_id) = (party.people[0], party.table_id, party.hand().game_id)
  moves = numbers
    .map(number => HandId { game_id, number })
    .flat_map(
      hand => [
        Server.playing.choose(hand, :stay),
        Server.playing.stare(hand, Stare { target: 0, bet: :odd }),
        Server.playing.guess(hand, :odd),
        Server.playing.cross_out(hand, Mark { subject: 0, habit: :odd }, true),
        Server.playing.get_ready(hand),
        Server.playing.set_away(hand, true),
        Server.playing.hurry(hand),
        Server.games.end_early(hand),
      ].list()
    )

  changes = [
    Server.games.start(id, :short),
    Server.seats.add_regular(id),
    Server.seats.change_invitation(id),
    Server.seats.leave(id),
    Server.seats.remove(id, id_in_seat(ann, id, 1)),
    Server.tables.close(id),
    Server.tables.hand_over(id, id_in_seat(ann, id, 1)),
  ]

  replies = (moves + changes.list()).map(call => asker.post_call(call)) + [
    asker.post_call(Server.games.latest(id)),
    asker.post_call(Server.playing.may_hurry(game_id)),
    asker.post_call(Server.seats.invitation(code_of(ann, id))),
    asker.post_call(Server.tables.lobby(id)),
    asker.post_call(Server.tables.mine()),
  ]

  replies.map(reply => (reply.status(), reply.body))
}

test "a stranger gets the same answers in the middle of hand 1 as between hands 9 and 10" {
  play(() => {
    (party, gus) = (party_of(["Ann", "Bo"]), joined("Gus"))
    _ = gus.send(Server.tables.open("Gus's"))
    party.people[0].send(Server.playing.choose(party.hand(), :stay))
    at_first = answers_to(gus, party, [1, 9, 10])
    expect at_first.count(((status, _)) => status == 404) == at_first.size - 3

    for _ in 1..9 { party.next_hand() }
    party.play_out()
    scenarios.wait(2m)
    expect party.hand().number == 9 and answers_to(gus, party, [1, 9, 10]) == at_first
  })
}

test "a latecomer waits with no moves, isn't waited for, and then sees just their own hands" {
  play(() => {
    first = party_of(["Ann", "Bo", "Cy"])
    for _ in 0..2 { first.next_hand() }
    party = first.joined_by("Di")
    (di, hand) = (party.people[3], party.hand())
    for person in party.people {
      progress = person.send(Server.tables.lobby(party.table_id)).progress else never
      expect progress.waiters.map(waiter => (waiter.name, waiter.until)) == [("Di", :next_hand)]
    }

    scenarios.wait(2m)
    expect di.send(Server.games.latest(party.table_id)) is none
    expect not di.send(Server.playing.may_hurry(hand.game_id))
    for move in [
      Server.playing.stare(hand, Stare { target: 0, bet: :odd }),
      Server.playing.guess(hand, :odd),
      Server.playing.hurry(hand),
    ] {
      expect di.send(move) fails e and e.kind is :not_found
    }

    first.next_hand()
    dis = party.sight(3)
    expect dis.past.is_empty() and dis.hand.number == 4 and dis.hand.order == [3, 0, 1, 2]
    expect dis.seats[3].chips == 49 and dis.seats.sum(seat => seat.chips) + dis.hand.pot == 200
  })
}

test "someone who sits down just as a hand is dealt is in it or waits for the next" (
  seed: sim.Seed,
) {
  play(() => {
    (party, cy) = (party_of(["Ann", "Bo"]), joined("Cy"))
    (ann, hand) = (party.people[0], party.hand())
    code = code_of(ann, party.table_id)
    party.play_out()
    party.people[1].send(Server.playing.get_ready(hand))
    _ = race(seed, 2, i => if i == 0 {
      ann.post_call(Server.playing.get_ready(hand))
    } else {
      cy.post_call(Server.seats.join(code))
    })

    progress = cy.send(Server.tables.lobby(party.table_id)).progress else never
    expect progress.hand_id.number == 2
    expect party.sight(0).hand.order.size + progress.waiters.size == 3
  })
}

test "during a game the host doesn't leave, and the table stays open" {
  play(() => {
    party = party_of(["Ann", "Bo"])
    (ann, id) = (party.people[0], party.table_id)
    expect ann.send(Server.seats.leave(id)) fails e and e.message.contains("The host can't leave")
    expect ann.send(Server.tables.close(id)) fails e and e.message.contains("End the game")
  })
}

test "a move from an earlier hand or game is refused" {
  play(() => {
    party = party_of(["Ann", "Bo"])
    (ann, bo, first) = (party.people[0], party.people[1], party.hand())
    party.next_hand()
    expect bo.send(Server.playing.choose(first, :fold)) fails e and e.message.contains("next hand")
    party.play_out()
    ann.send(Server.games.end_early(party.hand()))
    ann.send(Server.games.start(party.table_id, :usual))
    expect ann.send(Server.playing.choose(first, :fold)) fails e and e.message.contains("a new one")
    expect party.sight(0).length == 20
  })
}

test "one hand is dealt when everyone gets ready at once" (seed: sim.Seed) {
  play(() => {
    party = party_of(["Ann", "Bo", "Cy"])
    party.play_out()
    hand = party.hand()
    _ = race(seed, 6, i => party.people[i % 3].post_call(Server.playing.get_ready(hand)))
    expect party.hand().number == 2 and party.sight(0).seats.all(seat => not seat.is_ready)
  })
}

test "a game goes on where it was after the server is killed" {
  play(() => {
    party = party_of(["Ann", "Bo"])
    party.next_hand()
    party.people[1].send(Server.playing.choose(party.hand(), :stay))
    before = party.sight(0)
    kill()
    scenarios.start([])
    expect party.sight(0) == before
  })
}

test "a choice is saved once, even if the server crashes or its disk fails" {
  play(() => {
    party = party_of(["Ann", "Bo"])
    same_call = party.people[0].with_header("idempotency-key", "first-choice")
    staying = Server.playing.choose(party.hand(), :stay)
    _ = simulate(() => same_call.post_call(staying))
    same_call.send(staying)
    expect party.sight(1).hand.pot == 4 and party.sight(1).hand.turn == 1
  })
}

test "if a player chooses just as they're hurried, only one of the two counts" (seed: sim.Seed) {
  play(() => {
    party = party_of(["Ann", "Bo", "Cy"])
    hand = party.hand()
    scenarios.wait(61s)
    moves = [
      Server.playing.choose(hand, :stay),
      Server.playing.hurry(hand),
      Server.playing.hurry(hand),
    ]
    replies = race(seed, 3, seat => party.people[seat].post_call(moves[seat]))
    expect replies.count(reply => reply.status() == 400) == 2 and party.sight(0).hand.turn == 1
    was_hurried = replies[0].status() == 400
    expect party.sight(0).seats[0].is_away == was_hurried
    expect party.sight(0).hand.holdings[0].choice == some(if was_hurried { :fold } else { :stay })
  })
}

test "a guess, a deal and the host's ending the game can race" (seed: sim.Seed) {
  play(() => {
    party = party_of(["Ann", "Bo", "Cy"])
    party.play_out()
    hand = party.hand()
    for seat in [0, 2] { party.people[seat].send(Server.playing.get_ready(hand)) }
    moves = [
      Server.games.end_early(hand),
      Server.playing.get_ready(hand),
      Server.playing.guess(hand, :pair),
    ]
    replies = race(seed, 3, seat => party.people[seat].post_call(moves[seat]))
    [ended, dealt, guessed] = replies.map(reply => reply.status() != 400) else never

    // Whichever came first counts, and a guess is either judged in its own hand or refused.
    cys = party.sight(2)
    expect ended != dealt and cys.is_over == ended and cys.past.size == if dealt { 1 } else { 0 }
    guesses = (cys.past + [cys.hand]).filter_map(played => played.holdings[2].guess)
    expect guesses.size == if guessed { 1 } else { 0 }
    expect guesses.all(guess => guess is :right(:pair) | :wrong(some(:pair)))
  })
}

test "someone who leaves just as a game starts is gone, even if they were dealt in" (
  seed: sim.Seed,
) {
  play(() => {
    party = seated_party(["Ann", "Bo", "Cy"])
    moves = [Server.games.start(party.table_id, :short), Server.seats.leave(party.table_id)]
    _ = race(seed, 2, seat => party.people[seat].post_call(moves[seat]))
    present = party.sight(0).seats.filter(seat => not seat.has_left)
    expect present.map(seat => seat.name) == ["Ann", "Cy"]
    expect party.people[0].send(Server.tables.lobby(party.table_id)).guests.map(guest => guest.name)
      == ["Ann", "Cy"]
  })
}

// ## Through the page

test "the history has each finished hand, newest first" with test_tabs {
  play(() => {
    party = party_of(["Ann", "Bo"])
    for number in 1..=2 {
      if number == 2 {
        party.stare(1, at: 0, bet: party.bet_on_total(0, is_right: true))
      }

      party.play_out(:fold)
      party.next_hand()
    }

    tab = party.tab(0)
    tab.click("Hand by hand")
    expect tab.texts(css(".result")) == ["Won −1", "Folded +1", "Folded −1", "Won +1"]
    expect tab.texts(css(".entry small:not(.twitched)")) == ["Read you right"]
    first = party.sight(0).past[0].holdings[1].cards else never
    expect tab.texts(css(".entry .face"))[6..] == ["{first.low}", "{first.high}"]
    twitches = party.sight(0).past.count(hand => hand.holdings[1].twitches == true)
    expect tab.count(css(".twitched")) == twitches
  })
}

test "the history of the longest game is all there" with test_tabs {
  play(() => {
    party = party_of(["Ann", "Bo"], :long)
    for _ in 0..30 { party.next_hand() }
    tab = party.tab(0)
    tab.click("Hand by hand")
    expect tab.count(css(".entry")) == 60
  })
}

test "a tab that sleeps through the end of a game wakes up in the next" with test_tabs {
  play(() => {
    party = party_of(["Ann", "Bo", "Cy"])
    tab = party.tab(1)
    tab.hide()
    party.play_out()
    party.people[0].send(Server.games.end_early(party.hand()))
    party.leave(2)
    party.people[0].send(Server.games.start(party.table_id, :usual))
    tab.show()
    expect tab.is_visible("Hand 1 of 20")
    expect tab.texts(css("[role=tab][aria-selected=true]")) == ["Ann"]
  })
}

test "a player can invite a latecomer without leaving the game" with test_tabs {
  play(() => {
    party = party_of(["Ann", "Bo"])
    tab = party.tab(1)
    for button in ["More", "Copy the invitation"] { tab.click(button) }
    code = party.code()
    expect tab.copied() is some(link) and link.ends_with("/join/{code}")
  })
}

test "each person's list says where their table has got to" with test_tabs {
  play(() => {
    (party, late) = (party_of(["Ann", "Bo"]), joined("Cy"))
    _ = late.send(Server.seats.join(party.code()))
    _ = late.send(Server.tables.open("Mondays"))
    statuses = (party.people + [late]).flat_map(it => it.open_tab("/").texts(css(".table-status")))
    expect statuses
      == ["Your turn", "Hand 1 of 12", "Waiting for a deal", "You're in the next hand"]
  })
}
