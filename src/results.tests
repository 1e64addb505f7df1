// Ending a game through the page, and the results that it then shows.
import test_tabs { becomes_true, css }
import server/scenarios { kill }
import ../share/habits { Habit }
import ./games
import ./main { play }
import ./playing
import ./scenes {
  Party, code_of, id_in_seat, party_of, people_named, stacked_party, standings, warning,
}
import ./seats
import ./tables

with scenarios, test_tabs

test "the results rank the players, share a place in a tie, and tell every habit" {
  play(() => {
    party = party_of(["Ann", "Bo", "Cy"])
    party.play_out(:fold)
    tab = party.tab(0)
    for button in ["More", "End the game", "End it"] { tab.click(button) }
    expect tab.is_visible("Cy won the game") and tab.is_visible("Deal the first hand")
    expect tab.texts(css(".standings strong")) == ["Cy", "You", "Bo"]
    expect tab.texts(css(".place")) == ["1st", "2nd", "2nd"]
    expect tab.texts(css(".final-chips")) == ["52 chips", "49 chips", "49 chips"]
    habits = party.sight(0).seats.filter_map(seat => seat.last_habit)
    expect tab.texts(css(".habit"))
      == [2, 0, 1].map(seat => "Last habit: twitching on {habits[seat].condition}")
  })
}

test "four players with different chips are first to fourth" {
  play(() => {
    party = stacked_party(["Ann", "Bo", "Cy", "Di"], best: 0)
    for index, winner in [0, 0, 0, 1, 1, 2] {
      if index > 0 { party.next_hand() }
      party.leave_pot_to(winner)
    }

    party.people[0].send(Server.games.end_early(party.hand()))
    expect standings(party.tab(0)) == [
      "1st You, 56 chips, 6 hands",
      "2nd Bo, 52 chips, 6 hands",
      "3rd Cy, 48 chips, 6 hands",
      "4th Di, 44 chips, 6 hands",
    ]
  })
}

test "the results and the history tell the last hand's guesses, but not your own twitch" {
  play(() => {
    party = stacked_party(["Ann", "Bo"], best: 0)
    for seat, habit in [Habit.pair, :odd] {
      party.people[seat].send(Server.playing.guess(party.hand(), habit))
    }

    party.play_out()
    party.people[0].send(Server.games.end_early(party.hand()))
    tab = party.tab(0)
    expect tab.is_visible("Bo won the game")
    expect standings(tab) == ["1st Bo, 52 chips, 1 hand", "2nd You, 48 chips, 1 hand"]
    expect tab.texts(css(".late")) == [
      "You guessed wrong. Your habit wasn't a pair.",
      "Bo named it! Their ear twitched on an odd total.",
    ]

    tab.click("Hand by hand")
    [anns, bos] = [2, 3].map(column => {
      tab.texts(css(".history tbody tr > :nth-child({column}) :is(.result, small)"))
    }) else never

    expect anns == ["Won −2", "Guessed wrong"]
    expect bos == ["Beaten +2", "Twitched", "Named it: Odd total"]
  })
}

test "the results have everyone who was dealt in, with those who left last and unplaced" {
  set_time_limit(2m)
  play(() => {
    people = people_named(["Ann", "Bo", "Cy", "Sam", "Gus", "Sam"])
    party = Party(people[..4])
    (ann, id) = (people[0], party.table_id)
    for _ in 0..2 { ann.send(Server.seats.add_regular(id)) }
    ann.send(Server.games.start(id, :short))
    old_code = code_of(ann, id)
    expect people[4].send(Server.seats.join(old_code)) fails e and e.message.contains("All 6 seats")

    // The others lose a stare at Sam in every hand, so he has the most chips.
    for _ in 1..=10 {
      for seat in 0..3 {
        party.stare(seat, at: 3, bet: party.bet_on_total(3, is_right: false))
      }

      party.next_hand()
    }

    ann.send(Server.seats.remove(id, id_in_seat(ann, id, 3)))
    expect people[3].send(Server.seats.join(old_code)) fails e and e.kind is :not_found
    _ = people[5].send(Server.seats.join(code_of(ann, id)))
    party.next_hand()
    expect party.sight(0).hand.order.sorted() == [0, 1, 2, 4, 5, 6]
    Party { ..party, people: people + [copy people[5]] }.next_hand()

    last = party.sight(0)
    expect last.is_over and last.seats.sum(seat => seat.chips) == 350
    expect last.seats.max_by(seat => seat.chips)?.name == "Sam"
    tab = party.tab(0)
    (names, places) = (tab.texts(css(".standings strong")), tab.texts(css(".place")))
    hands = tab.texts(css(".hands-played"))
    expect names.size == 7 and (names[6], places[6], hands[6]) == ("Sam", "Left", "11 hands")
    expect places[0] == "1st" and places[..6].all(place => place[0].is_digit())
    expect hands[names.find("Sam 2") else never] == "1 hand" and tab.count(css(".habit")) == 7
    expect not tab.is_visible("Sam won the game")
  })
}

test "a player who is left alone wins at the next deal, and a leaver can come and see that" {
  play(() => {
    party = party_of(["Ann", "Bo"])
    (ann, bo, id) = (party.people[0], party.people[1], party.table_id)
    party.play_out(:fold)
    bo.send(Server.seats.leave(id))
    tab = party.tab(0)
    expect tab.count(css(".habit")) == 0
    tab.click("Next hand")
    expect tab.is_visible("You won the game") and tab.texts(css(".place")) == ["1st", "Left"]
    expect tab.texts(css(".final-chips")) == ["49 chips", "51 chips"]

    _ = bo.send(Server.seats.join(code_of(ann, id)))
    expect party.tab(1).texts(css(".place")) == ["1st", "Left"]
  })
}

test "nobody wins a game that all its players have left" {
  play(() => {
    players = stacked_party(["Ann", "Bo"], best: 0)
    players.leave_pot_to(0)
    party = players.joined_by("Cy")
    (ann, cy, id, hand) = (party.people[0], party.people[2], party.table_id, party.hand())
    ann.send(Server.tables.hand_over(id, id_in_seat(ann, id, 2)))
    for seat in 0..2 { party.leave(seat) }
    cy.send(Server.games.end_early(hand))

    _ = ann.send(Server.seats.join(code_of(cy, id)))
    tab = party.tab(0)
    expect tab.is_visible("Nobody stayed to the end") and tab.count(css(".has-no-place")) == 2
    expect standings(tab) == ["Left You, 51 chips, 1 hand", "Left Bo, 49 chips, 1 hand"]
  })
}

const guesses_are_paid_first = "Any sealed guesses are judged and paid first, so the chips may change. Every habit is then revealed."

test "the host is told that ending the game pays any guess, whether or not there is one" {
  play(() => {
    (party, has_guessed) = (stacked_party(["Ann", "Bo"], best: 0), each(true, false))
    if has_guessed {
      party.people[1].send(Server.playing.guess(party.hand(), :odd))
    }

    party.play_out()
    tab = party.tab(0)
    for button in ["More", "End the game"] { tab.click(button) }
    expect warning(tab) == guesses_are_paid_first
    tab.click("End it")
    expect standings(tab).join("; ")
      == if has_guessed {
        "1st Bo, 51 chips, 1 hand; 2nd You, 49 chips, 1 hand"
      } else {
        "1st You, 53 chips, 1 hand; 2nd Bo, 47 chips, 1 hand"
      }
  })
}

type Sealed = nothing | right | wrong

// A host who is waiting to be dealt in has a button of her own. The words mustn't vary, or they'd
// show that someone has sealed a guess.
test "ending a game does just what its host is told, whatever has been sealed" (
  sealed: [Sealed; 3],
  is_host_waiting: Bool,
) {
  play(() => {
    party = stacked_party(["Ann", "Bo", "Cy"], best: 0).joined_by("Di")
    (ann, id) = (party.people[0], party.table_id)
    for seat, guess in sealed {
      if guess is :nothing { continue }
      habit = if guess is :right { Habit.odd } else { Habit.pair }
      party.people[seat].send(Server.playing.guess(party.hand(), habit))
    }

    party.play_out()
    if is_host_waiting {
      ann.send(Server.tables.hand_over(id, id_in_seat(ann, id, 3)))
    }

    (before, tab) = (party.sight(0), party.tab(if is_host_waiting { 3 } else { 0 }))
    if not is_host_waiting { tab.click("More") }
    tab.click("End the game")
    told = warning(tab)
    tab.click("End it")

    from_each = sealed.map(guess => match guess {
      :nothing => 0
      :right => 4
      :wrong => -1
    })

    for seat, player in party.sight(0).seats {
      paid = 2 * from_each[seat] - (from_each.sum() - from_each[seat])
      expect player.chips == before.seats[seat].chips + paid and player.last_habit == some(:odd)
    }

    expect told == guesses_are_paid_first
  })
}

test "a leader who goes once the last cards are shown still wins" {
  play(() => {
    party = stacked_party(["Ann", "Bo", "Cy"], best: 1)
    (ann, id) = (party.people[0], party.table_id)
    for number in 1..=12 {
      party.leave_pot_to(1)
      if number < 12 { party.next_hand() }
    }

    removal = Server.seats.remove(id, id_in_seat(ann, id, 1))
    if each(true, false) { ann.send(removal) } else { party.leave(1) }
    kill()
    scenarios.start([])
    (tab, cys) = (party.tab(0), party.tab(2))
    cys.click("See the results")

    // It's too late to end the game early.
    if each(true, false) {
      tab.click("See the results")
    } else {
      for button in ["More", "End the game", "End it"] { tab.click(button) }
    }

    expect tab.is_visible("Bo won the game") and tab.count(css(".has-no-place")) == 0
    expect standings(tab)
      == ["1st Bo, 74 chips, 12 hands", "2nd You, 38 chips, 12 hands", "2nd Cy, 38 chips, 12 hands"]
  })
}

test "a leader who is removed before choosing in the final hand is folded, but has a place" {
  play(() => {
    party = stacked_party(["Ann", "Bo"], best: 1)
    (ann, id) = (party.people[0], party.table_id)
    for number in 1..=11 {
      party.leave_pot_to(number % 2)
      party.next_hand()
    }

    ann.send(Server.seats.remove(id, id_in_seat(ann, id, 1)))
    tab = party.tab(0)
    expect becomes_true(5s, () => tab.is_visible("Take the pot"))
    for button in ["Take the pot", "See the results"] { tab.click(button) }
    expect tab.is_visible("You and Bo tied for the win")
    expect standings(tab) == ["1st You, 50 chips, 12 hands", "1st Bo, 50 chips, 12 hands"]
  })
}

test "a leaver has a place only if they're back before the last deal" {
  play(() => {
    (party, back_in) = (stacked_party(["Ann", "Bo", "Cy"], best: 1), each(11, 12))
    for number in 1..=12 {
      if number == back_in { party.come_back(2) }
      party.leave_pot_to(if number <= 2 { 2 } else { number % 2 })
      if number == 2 { party.leave(2) }
      party.next_hand()
    }

    tab = party.tab(0)
    if back_in == 12 {
      expect tab.is_visible("You and Bo tied for the win")
      expect standings(tab) == [
        "1st You, 48 chips, 12 hands",
        "1st Bo, 48 chips, 12 hands",
        "Left Cy, 54 chips, 2 hands",
      ]
    } else {
      expect tab.is_visible("Cy won the game")
      expect standings(tab) == [
        "1st Cy, 53 chips, 3 hands",
        "2nd You, 49 chips, 12 hands",
        "3rd Bo, 48 chips, 12 hands",
      ]
    }
  })
}
