import random
import sim
import test_tabs { BrowserTab, becomes_true, css, open_tab, role }
import server/scenarios { kill, start }
import ../share/habits { Habit }
import ../share/moves { Mark, Stare }
import ./account { join_by_form, joined, signed_in }
import ./game/luck
import ./games
import ./main { play, race }
import ./playing
import ./scenes {
  Party, at_seat, code_of, id_in_seat, names_at, party_of, people_named, seated_party,
  stacked_party, standings, table_for, warning,
}
import ./tables

with scenarios

test "a code gets a friend one seat, however they type it and however often" {
  play(() => {
    (ann, bo) = (joined("Ann"), joined("Bo"))
    id = table_for([copy ann])
    expect bo.send(Server.tables.lobby(id)) fails e and e.kind is :not_found
    expect bo.send(Server.seats.join("AAAAA-AAAAA")) fails e and e.message.contains("No table has")
    expect bo.send(Server.seats.join(code_of(ann, id).lower_ascii())) == id
    expect bo.send(Server.seats.join(code_of(ann, id))) == id
    expect names_at(bo, id) == ["Ann", "Bo"]
  })
}

test "seven friends race for five seats, and five get one" (seed: sim.Seed) {
  play(() => {
    ann = joined("Ann")
    id = table_for([copy ann])
    code = code_of(ann, id)
    friends = ["Bo", "Cy", "Di", "Ed", "Flo", "Gus", "Hal"].map(name => joined(name))
    replies = race(seed, friends.size, i => friends[i].post_call(Server.seats.join(code)))
    expect replies.count(reply => reply.contains("All 6 seats are taken.")) == 2
    expect names_at(ann, id).size == 6
  })
}

test "someone who is removed can't come back with the code that they had" {
  play(() => {
    (ann, bo) = (joined("Ann"), joined("Bo"))
    id = table_for([copy ann, copy bo])
    old_code = code_of(bo, id)
    ann.send(Server.seats.remove(id, id_in_seat(ann, id, 1)))
    expect bo.send(Server.seats.join(old_code)) fails e and e.kind is :not_found
    expect bo.send(Server.tables.mine()).is_empty()
  })
}

test "a guest can leave, and only the host can remove someone or close the table" {
  play(() => {
    (ann, bo) = (joined("Ann"), joined("Bo"))
    id = table_for([copy ann, copy bo, joined("Cy")])
    expect bo.send(Server.seats.remove(id, id_in_seat(bo, id, 2))) fails e and e.kind is :forbidden
    expect bo.send(Server.tables.close(id)) fails e and e.kind is :forbidden
    expect ann.send(Server.seats.leave(id)) fails e and e.message.contains("The host can't leave")
    bo.send(Server.seats.leave(id))
    expect names_at(ann, id) == ["Ann", "Cy"]
    ann.send(Server.tables.close(id))
    expect ann.send(Server.tables.mine()).is_empty()
  })
}

test "the host can fill the table with regulars, and removing one keeps the code" {
  play(() => {
    (ann, bo) = (joined("Ann"), joined("Bo"))
    id = table_for([copy ann, copy bo])
    code = code_of(ann, id)
    expect bo.send(Server.seats.add_regular(id)) fails e and e.kind is :forbidden
    for _ in 0..4 { ann.send(Server.seats.add_regular(id)) }
    expect ann.send(Server.seats.add_regular(id)) fails e and e.message == "All 6 seats are taken."
    ann.send(Server.seats.remove(id, id_in_seat(ann, id, 3)))
    expect names_at(bo, id) == ["Ann", "Bo", "Bramble", "Thistle", "Hazel"]
    expect code_of(ann, id) == code
  })
}

// ## Changing the invitation

fn is_unknown_code(error: calls.CallError) -> Bool {
  error.kind is :not_found
    and error.message == "No table has that code. Ask the host for the latest one."
}

test "an old invitation answers like any unknown code, and the new one gets a seat" {
  play(() => {
    (ann, bo, cy, di) = (joined("Ann"), joined("Bo"), joined("Cy"), joined("Di"))
    id = table_for([copy ann, copy bo, copy cy])
    old_code = code_of(bo, id)
    bo.send(Server.seats.leave(id))
    expect bo.send(Server.seats.invitation(old_code)).players == ["Ann", "Cy"]

    ann.send(Server.seats.change_invitation(id))
    if each(false, true) {
      kill()
      start([])
    }

    for code in [old_code, "AAAAA-AAAAA"] {
      expect bo.send(Server.seats.invitation(code)) fails e and is_unknown_code(e)
      expect bo.send(Server.seats.join(code)) fails e and is_unknown_code(e)
    }

    expect code_of(cy, id) == code_of(ann, id) and code_of(cy, id) != old_code
    expect di.send(Server.seats.join(code_of(cy, id))) == id
    expect names_at(ann, id) == ["Ann", "Cy", "Di"]
  })
}

test "only the host changes the invitation, which leaves a hand and every seat as they were" {
  play(() => {
    party = party_of(["Ann", "Cy"])
    (ann, cy, id) = (party.people[0], party.people[1], party.table_id)
    ann.send(Server.playing.choose(party.hand(), :stay))
    (lobby, seen) = (cy.send(Server.tables.lobby(id)), [party.seen(0), party.seen(1)])

    ann.send(Server.seats.change_invitation(id))
    code = code_of(ann, id)
    expect cy.send(Server.seats.change_invitation(id)) fails e and e.kind is :forbidden
    for stranger in [joined("Mal"), signed_in("admin")] {
      expect stranger.send(Server.seats.change_invitation(id)) fails e and e.kind is :not_found
    }

    expect code != lobby.code and cy.send(Server.tables.lobby(id)) == tables.Lobby { ..lobby, code }
    expect [party.seen(0), party.seen(1)] == seen
  })
}

test "someone who sits down just as the invitation changes is either seated or refused" (
  seed: sim.Seed,
) {
  play(() => {
    (ann, bo) = (joined("Ann"), joined("Bo"))
    id = table_for([copy ann])
    old_code = code_of(ann, id)
    replies = race(seed, 2, i => if i == 0 {
      ann.post_call(Server.seats.change_invitation(id))
    } else {
      bo.post_call(Server.seats.join(old_code))
    })

    was_refused = replies[1].contains("No table has that code.")
    expect names_at(ann, id).has("Bo") != was_refused and code_of(ann, id) != old_code
  })
}

test "a change that's sent again doesn't spoil the invitation that it made" {
  play(() => {
    ann = joined("Ann")
    id = table_for([copy ann])
    same_call = ann.with_header("idempotency-key", "k1")
    same_call.send(Server.seats.change_invitation(id))
    code = code_of(ann, id)
    same_call.send(Server.seats.change_invitation(id))
    expect code_of(ann, id) == code
  })
}

// ## Names

test "the names at a table differ, and each lasts as long as its seat" with test_tabs {
  play(() => {
    everyone = people_named(["Sam", "Sam", "sam", "you", "Bramble", "Sam", "Sam 2"])
    party = Party(everyone[..5])
    (host, id) = (everyone[0], party.table_id)
    code = code_of(host, id)
    host.send(Server.seats.add_regular(id))
    names: List<Text> = ["Sam", "Sam 2", "sam 3", "you 2", "Bramble", "Bramble 2"]
    expect names_at(host, id) == names and host.send(Server.tables.mine())[0].players == names
    expect host.send(Server.tables.lobby(id)).guests.find_where(guest => guest.is_regular) == 5
    expect everyone[5].open_tab("/join/{code}").is_visible("At the table: {names.join(", ")}")

    tab = party.tab(0)
    expect tab.texts(css(".seat-list strong")) == names
    tab.click("Deal the first hand")
    expect party.sight(1).seats.map(seat => seat.name) == names
    expect tab.texts(css(".rivals .who strong")) == names[1..]
    for person in party.people { person.send(Server.playing.choose(party.hand(), :fold)) }
    scenarios.wait(5s)
    for button in ["More", "End the game", "End it"] { tab.click(button) }
    expect tab.texts(css(".standings strong")).sorted() == (["You"] + names[1..]).sorted()

    expect names_at(everyone[1], table_for([copy everyone[1]])) == ["Sam"]
    expect everyone[1].send(Server.account.my_name()) == "Sam"

    everyone[1].send(Server.seats.leave(id))
    _ = everyone[2].send(Server.seats.join(code))
    expect names_at(host, id) == ["Sam", "sam 3", "you 2", "Bramble", "Bramble 2"]
    _ = everyone[5].send(Server.seats.join(code))
    host.send(Server.seats.remove(id, id_in_seat(host, id, 4)))
    _ = everyone[6].send(Server.seats.join(code))
    expect names_at(host, id) == ["Sam", "sam 3", "you 2", "Bramble", "Sam 2", "Sam 2 2"]
  })
}

test "a host who is named you gets a number, and so does the longest name" {
  play(() => {
    longest = "W".repeat(100)
    people = people_named(["You", longest, longest])
    expect names_at(people[0], table_for(people)) == ["You 2", longest, "{longest} 2"]
  })
}

test "five Sams who sit down at once each get a number of their own" (seed: sim.Seed) {
  play(() => {
    sams = people_named(["Sam"; 6])
    id = table_for(sams[..1])
    code = code_of(sams[0], id)
    _ = race(seed, 5, i => sams[i + 1].post_call(Server.seats.join(code)))
    expect names_at(sams[0], id) == ["Sam", "Sam 2", "Sam 3", "Sam 4", "Sam 5", "Sam 6"]
  })
}

// ## Through the page

test "a host's link takes a newcomer through signing up to a seat" with test_tabs {
  play(() => {
    host = joined("Ann").open_tab("/")
    host.type("Table name", "Fridays")
    host.click("Open the table")
    host.click("Copy link")
    path = "/join/{host.texts(css(".invite-code"))[0]}"
    expect host.copied() is some(link) and link.starts_with("http") and link.ends_with(path)

    friend = open_tab(path, browser: "phone")
    expect friend.has_text(css("main"), "You've been invited to a table.")
    join_by_form(friend, "Bo")
    expect friend.is_visible("You're invited to Fridays")
    friend.click("Take a seat")
    expect becomes_true(2s, () => host.texts(css(".seat-list strong")) == ["Ann", "Bo"])
    expect friend.count(css(".vacant")) == 4 and not friend.is_visible("Close this table")
  })
}

test "a wrong code is explained, and a guest who is removed is told" with test_tabs {
  play(() => {
    (ann, guest) = (joined("Ann"), joined("Bo").open_tab("/"))
    id = table_for([copy ann])
    guest.type("Their code", "nonsense")
    guest.click("Take a seat")
    expect guest.has_text(css("main"), "No table has that code.")
    guest.type("Their code", code_of(ann, id))
    guest.click("Take a seat")

    host = ann.open_tab("/tables/{id}")
    host.click("Remove Bo")
    host.click("Remove")
    expect becomes_true(2s, () => guest.has_text(css("h1"), "You don't have a seat"))
    host.click("Close this table")
    host.click("Close it")
    expect host.has_text(css("main"), "You aren't at a table yet.")
  })
}

test "the host is asked before the invitation changes, and a guest sees the new one"
    with test_tabs {
  play(() => {
    party = seated_party(["Ann", "Cy"])
    (host, guest, is_in_play) = (party.tab(0), party.tab(1), each(false, true))
    old_code = party.code()
    if is_in_play { host.click("Deal the first hand") }
    for answer in ["Cancel", "Change it"] {
      expect party.code() == old_code
      if is_in_play { host.click("More") }
      host.click("Change the invitation")
      host.click(answer)
    }

    code = party.code()
    expect code != old_code and host.is_visible("The invitation is changed.")
    scenarios.wait(2s)
    if is_in_play { guest.click("More") }
    expect guest.is_visible(code) and not guest.is_visible("Change the invitation")
    guest.click(if is_in_play { "Copy the invitation" } else { "Copy link" })
    expect guest.copied() is some(link) and link.ends_with("/join/{code}")
  })
}

// ## Coming and going during a game

test "a latecomer and the players all see that she's waiting, until she's dealt in" with test_tabs {
  play(() => {
    party = party_of(["Ann", "Bo", "Cy"])
    party.people[1].send(Server.playing.guess(party.hand(), :pair))
    (bo, di) = (party.tab(1), party.joined_by("Di").tab(3))
    expect di.is_visible("The game is at hand 1. You'll be in the next hand.")
    expect di.count(css(".seat, .cards, .twitching")) == 0 and not di.is_visible("End the game")
    expect becomes_true(2s, () => bo.is_visible("Ann is the host. Waiting for the next hand: Di."))

    party.next_hand()
    scenarios.wait(2s)
    expect di.is_visible("Hand 2 of 12") and di.count(css(".rivals .ear")) == 3
    expect di.count(css(".verdict")) == 0 and bo.count(css(".verdict")) == 1
    expect bo.texts(css(".company")) == ["Ann is the host."]
    di.click("Hand by hand")
    expect di.is_visible("No hand has been finished yet.")
    bo.click("Hand by hand")
    expect bo.count(css(".entry")) == 3 and bo.is_visible("Not dealt in")
  })
}

test "someone who sits down during the final hand waits for the next game, and everyone is told"
    with test_tabs {
  play(() => {
    players = stacked_party(["Ann", "Bo", "Cy"], best: 0)
    for _ in 1..11 { players.next_hand() }
    players.play_out()
    players.leave(1)
    players.next_hand()

    party = players.joined_by("Di")
    di = party.tab(3)
    expect di.is_visible("The game is at hand 12. You'll be in the next game.")
    di.visit("/")
    expect di.texts(css(".table-status")) == ["You're in the next game"]
    expect party.tab(0).is_visible("You're the host. Waiting for the next game: Di.")
  })
}

test "a leaver can't be removed or guess, and nobody makes a note on an empty seat" {
  play(() => {
    party = party_of(["Ann", "Bo", "Cy"])
    (ann, bo, id, hand) = (party.people[0], party.people[1], party.table_id, party.hand())
    (bos_id, code) = (id_in_seat(ann, id, 1), party.code())
    party.leave(1)
    expect ann.send(Server.seats.remove(id, bos_id)) fails e
      and e.message == "They've already left."
    expect party.code() == code
    expect bo.send(Server.playing.guess(hand, :odd)) fails e
      and e.message == "You aren't in this hand."
    note = Server.playing.cross_out(hand, Mark { subject: 3, habit: :odd }, true)
    expect ann.send(note) fails e and e.message == "Nobody is in that seat."
  })
}

test "a guest leaves from the game after confirming, and can then neither see nor move"
    with test_tabs {
  play(() => {
    party = party_of(["Ann", "Bo", "Cy"])
    (ann, bo, hand) = (party.tab(0), party.tab(1), party.hand())
    for answer in ["Cancel", "Leave"] {
      expect names_at(party.people[0], party.table_id).size == 3
      for button in ["More", "Leave this table", answer] { bo.click(button) }
    }

    expect bo.address() == "/" and names_at(party.people[0], party.table_id) == ["Ann", "Cy"]
    expect party.people[1].send(Server.games.latest(party.table_id)) fails e
      and e.kind is :not_found
    for move in [Server.playing.guess(hand, :pair), Server.playing.set_away(hand, false)] {
      expect party.people[1].send(move) fails e and e.kind is :not_found
    }

    party.play_out()
    scenarios.wait(2s)
    expect at_seat(ann, "Bo", ".doing") == ["Folded, has left"]
    ann.click("Next hand")
    expect ann.is_visible("Waiting for Cy")

    // Her notebook was open at Bo's page.
    party.people[2].send(Server.playing.get_ready(hand))
    scenarios.wait(2s)
    expect ann.texts(css(".rivals .who strong")) == ["Cy"]
    expect ann.texts(css("[role=tab][aria-selected=true]")) == ["Cy"]
    ann.click("Name my habit")
    expect ann.has_text(css("dialog"), "you win 4 chips")
  })
}

test "someone who comes back hands later has their own hands and notes, even after a restart"
    with test_tabs {
  play(() => {
    party = party_of(["Ann", "Bo", "Cy"], :usual)
    (ann, bo, first) = (party.people[0], party.people[1], party.hand())
    for subject in [0, 2] {
      bo.send(Server.playing.cross_out(first, Mark { subject, habit: :pair }, true))
    }

    wrong = party.wrong_guess_for(1)
    bo.send(Server.playing.guess(first, wrong))
    bo.send(Server.seats.leave(party.table_id))
    party.next_hand()
    chips = party.sight(0).seats[1].chips
    expect chips == 50 - 1 - 2
    expect ann.send(Server.playing.stare(party.hand(), Stare { target: 1, bet: :odd })) fails _

    // Ann tries each habit that Cy's view of her ear allows, until she has named hers.
    var tried = List<Habit>()
    while not party.sight(0).past.any(hand => hand.holdings[0].guess is some(:right(_))) {
      seen = party.sight(2).finished_hands().map(hand => hand.holdings[0])
      habit = Habit.all.first_where(habit => {
        not tried.has(habit) and seen.all(it => habit.fits(it.cards else never) == it.twitches)
      }) else never

      tried.push(habit)
      ann.send(Server.playing.guess(party.hand(), habit))
      party.next_hand()
    }

    if each(false, true) {
      kill()
      start([])
    }

    party.come_back(1)
    tab = party.tab(1)
    expect tab.is_visible("You're waiting to be dealt in")
    party.next_hand()
    scenarios.wait(2s)
    bos = party.sight(1)
    expect bos.past.map(hand => hand.number) == [1] and bos.seats[1].chips == chips - 1
    expect tab.count(css(".verdict")) == 0
    for (page, cards, crossed) in [("Cy", 1, "Pair"), ("Ann", 0, ""), ("You", 1, wrong.label)] {
      tab.click(role(:tab, page))
      expect tab.count(css(".exhibit")) == cards
        and tab.texts(css(".crossed")).join(", ") == crossed
    }
  })
}

test "the host removes players and seats regulars from the game, and is asked before a removal"
    with test_tabs {
  play(() => {
    party = party_of(["Ann", "Bo"])
    (tab, ann, id) = (party.tab(0), party.people[0], party.table_id)
    for button in ["More", "Manage the seats", "Add a regular"] { tab.click(button) }
    expect tab.texts(css(".seat-list .badge")) == ["Waiting"]
    party.next_hand()
    party.play_out()
    chips = party.sight(0).seats.map(seat => seat.chips)
    for name in ["Bo", "Bramble"] {
      for answer in ["Cancel", "Remove"] {
        expect names_at(ann, id).has(name)
        for button in ["Remove {name}", answer] { tab.click(button) }
      }
    }

    expect names_at(ann, id) == ["Ann"]
    tab.click("Add a regular")
    expect names_at(ann, id) == ["Ann", "Bramble"] and tab.count(css(".seat-list .badge")) == 0
    expect party.sight(0).seats.map(seat => seat.chips) == chips
  })
}

// The fur of each hare in the list of seats, and of these players' on the table.
fn listed_furs(tab: BrowserTab) -> List<Int> {
  List.filled_by(
    tab.count(css(".seat-list .hare")),
    i => fur_in(tab, ".seat-list li:nth-child({i + 1})"),
  )
}

fn table_furs(tab: BrowserTab, names: [Str]) -> List<Int> {
  names.map(name => fur_in(tab, ".seat[aria-label={name}]"))
}

fn fur_in(tab: BrowserTab, part: Str) -> Int {
  [0, 1, 2, 3, 4, 5].first_where(fur => tab.count(css("{part} .fur-{fur}")) == 1) else never
}

test "each player has the same hare in the list of seats as on the table, whoever comes and goes"
    with test_tabs {
  play(() => {
    party = party_of(["Ann", "Bo", "Cy", "Di", "Ed", "Flo"])
    for seat in [1, 3] { party.leave(seat) }
    tab = party.tab(0)
    for button in ["More", "Manage the seats"] { tab.click(button) }
    for _ in 1..=2 {
      expect tab.texts(css(".seat-list strong")) == ["Ann", "Cy", "Ed", "Flo"]
      expect listed_furs(tab) == [0, 2, 4, 5]
      expect table_furs(tab, ["You", "Cy", "Ed", "Flo"]) == [0, 2, 4, 5]
      party.next_hand()
      scenarios.wait(2s)
    }

    // Gus gets the seventh seat, and so the first fur. Both have theirs while they wait, too.
    with_gus = party.joined_by("Gus")
    party.come_back(1)
    scenarios.wait(2s)
    expect listed_furs(tab) == [0, 2, 4, 5, 0, 1]
    party.next_hand()
    scenarios.wait(2s)
    expect listed_furs(tab) == [0, 2, 4, 5, 0, 1]
    expect table_furs(tab, ["You", "Cy", "Ed", "Flo", "Gus", "Bo"]) == [0, 2, 4, 5, 0, 1]

    with_gus.play_out()
    party.people[0].send(Server.games.end_early(party.hand()))
    scenarios.wait(2s)
    expect listed_furs(tab) == [0, 1, 2, 3, 4, 5]
  })
}

test "a host who was never dealt in ends a game that only regulars are left in, and starts another"
    with test_tabs {
  play(() => {
    (ann, di) = (joined("Ann"), joined("Di"))
    id = table_for([copy ann])
    for _ in 0..2 { ann.send(Server.seats.add_regular(id)) }
    ann.send(Server.games.start(id, :short))
    _ = di.send(Server.seats.join(code_of(ann, id)))
    (anns, dis) = (ann.open_tab("/tables/{id}"), di.open_tab("/tables/{id}"))
    for button in ["More", "Manage the seats", "Make Di the host", "Hand it over", "Close"] {
      anns.click(button)
    }

    expect anns.is_visible("Di is the host. Waiting for the next hand: Di.")
    expect becomes_true(2s, () => dis.is_visible("End the game (between hands)"))
    expect dis.is_disabled("End the game (between hands)")
    for button in ["More", "Leave this table", "Leave"] { anns.click(button) }

    scenarios.wait(10m)
    expect dis.is_visible("The game is at hand 1.")
      and dis.has_text(css("main"), "The host can end")
    for button in ["End the game", "End it"] { dis.click(button) }
    expect di.send(Server.games.latest(id)) is none and dis.count(css(".standings")) == 0
    dis.click("Deal the first hand")
    expect dis.is_visible("Hand 1 of 20")
  })
}

test "when everyone comes and goes at once, nobody gets two seats or a second 50 chips" (
  seed: sim.Seed,
) {
  play(() => {
    party = party_of(["Ann", "Bo", "Cy"])
    (ann, id, di) = (party.people[0], party.table_id, joined("Di"))
    (code, hand) = (code_of(ann, id), party.hand())
    party.play_out()
    _ = race(seed, 7, i => match i {
      0 => ann.post_call(Server.playing.get_ready(hand))
      1 | 2 => party.people[i].post_call(Server.seats.leave(id))
      3 | 4 => party.people[i - 2].post_call(Server.seats.join(code))
      else => di.post_call(Server.seats.join(code))
    })

    (sight, seated) = (party.sight(0), names_at(ann, id))
    names = sight.seats.map(seat => seat.name)
    expect names == ["Ann", "Bo", "Cy"] or names == ["Ann", "Bo", "Cy", "Di"]
    expect sight.is_over or sight.seats.all(seat => seat.has_left != seated.has(seat.name))
    in_pot = if sight.hand.is_over() { 0 } else { sight.hand.pot }
    expect sight.seats.sum(seat => seat.chips) + in_pot == 50 * names.size
  })
}

// ## What a leaver is told

const keeps_place = "This is the last hand. You still get your place in the results."
const goes_on = "The game goes on without you."
const too_few = "That leaves too few players. Unless someone sits down first, the game ends with this hand and you get no place."
const may_come_back = "The game goes on without you. If you sit down again before the last deal, you carry on with your chips."

// Presses "Leave this table", which is in a menu for someone who has cards.
fn ask_to_leave(tab: BrowserTab) -> Text {
  if tab.is_visible("More") { tab.click("More") }
  tab.click("Leave this table")
  warning(tab)
}

test "one of two players is told that leaving ends the game, unless someone is waiting"
    with test_tabs {
  play(() => {
    party = stacked_party(["Ann", "Bo"], best: 1)
    (ann, waiter) = (party.people[0], each("nobody", "a person", "a regular"))
    party.play_out()
    ann.send(Server.playing.get_ready(party.hand()))
    if waiter == "a person" { _ = party.joined_by("Cy") }
    if waiter == "a regular" { ann.send(Server.seats.add_regular(party.table_id)) }
    tab = party.tab(1)
    expect ask_to_leave(tab) == if waiter == "nobody" { too_few } else { may_come_back }
    tab.click("Leave")
    if waiter == "nobody" {
      expect standings(party.tab(0)) == ["1st You, 47 chips, 1 hand", "Left Bo, 53 chips, 1 hand"]
    } else {
      expect party.tab(0).is_visible("Hand 2 of 12")
    }
  })
}

test "in the final hand, only someone who was dealt into it is promised a place" with test_tabs {
  play(() => {
    party = stacked_party(["Ann", "Bo", "Cy"], best: 1)
    party.leave(2)
    for _ in 1..12 { party.next_hand() }
    party.play_out()
    expect ask_to_leave(party.tab(1)) == keeps_place
    party.come_back(2)
    tab = party.tab(2)
    expect ask_to_leave(tab) == goes_on
    tab.click("Cancel")
    expect names_at(party.people[0], party.table_id) == ["Ann", "Bo", "Cy"]
  })
}

// The right words are worked out from what then happens, and not from how the table stood.
test "whoever has come and gone, what a leaver is told comes true" (seed: u32, is_last_hand: Bool)
    with test_tabs {
  play(() => {
    var rng = random.new(seed)
    players = stacked_party(["Ann", "Bo", "Cy", "Di"], best: 1, hands: 3)
    (ann, id) = (players.people[0], players.table_id)
    for person in players.people[2..] {
      if rng.chance(0.5) { person.send(Server.seats.leave(id)) }
    }

    for _ in 0..if is_last_hand { 2 } else { 1 } { players.next_hand() }
    party = players.joined_by("Ed")
    leaver = 1 + rng.below(4)
    party.come_back(leaver)
    for seat in 1..5 {
      if seat != leaver and rng.chance(0.7) {
        _ = party.people[seat].post_call(Server.seats.leave(id))
      }

      if rng.chance(0.15) { party.come_back(seat) }
    }

    if rng.chance(0.2) { ann.send(Server.seats.add_regular(id)) }
    if rng.chance(0.5) { party.play_out() }
    tab = party.tab(leaver)
    told = ask_to_leave(tab)
    tab.click("Leave")
    party.next_hand()

    sight = party.sight(0)
    has_place = sight.seats.get(leaver)?.has_place == true
    expect told == match (sight.is_over, sight.length, has_place) {
      (false, _, _) => may_come_back
      (true, 3, true) => keeps_place
      (true, 3, false) => goes_on
      (true, _, false) => too_few
      else => panic("a leaver has a place in a game that ended early")
    }
  })
}

test "someone who is waiting for the next game doesn't keep this one going" with test_tabs {
  play(() => {
    party = seated_party(["Ann", "Bo"])

    // Like a game that began before people could come and go, this has no habit to spare.
    party.start_with(luck.stacked([(:pair, 7, 7), (:odd, 4, 9)]))
    expect ask_to_leave(party.joined_by("Cy").tab(1)) == too_few
  })
}

test "a leaver is asked again if what they were told has stopped being true" with test_tabs {
  play(() => {
    party = stacked_party(["Ann", "Bo", "Cy"], best: 1)
    (ann, id, tab) = (party.people[0], party.table_id, party.tab(1))
    expect ask_to_leave(tab) == may_come_back
    party.leave(2)
    tab.click("Leave")
    expect warning(tab) == too_few and names_at(ann, id) == ["Ann", "Bo"]
    tab.click("Leave")
    expect names_at(ann, id) == ["Ann"]
  })
}

test "a leaver isn't asked again if the game has ended in the meantime" with test_tabs {
  play(() => {
    party = stacked_party(["Ann", "Bo", "Cy"], best: 1)
    party.play_out()
    (ann, tab) = (party.people[0], party.tab(1))
    expect ask_to_leave(tab) == may_come_back
    ann.send(Server.games.end_early(party.hand()))
    has_caught_up = each(false, true)
    if has_caught_up {
      expect becomes_true(2s, () => tab.count(css(".standings")) == 1)
    }

    tab.click("Leave")
    expect tab.address() == "/" and tab.is_visible("Your tables") and warning(tab) == ""
    expect names_at(ann, party.table_id) == ["Ann", "Cy"]
  })
}
