// Playing a hand through the page.
import random
import test_tabs { BrowserTab, becomes_true, css, role, wait }
import server/scenarios
import ../share/habits { Cards, Habit }
import ../share/moves { Choice, Stare }
import ./game/luck { Draw, Luck }
import ./games
import ./main { play }
import ./scenes { Party, at_seat, party_of, seated_party, stacked_party }
import ./seats

with scenarios, test_tabs

fn faces(cards: Cards) -> List<Text> { ["{cards.low}", "{cards.high}"] }

test "the host deals, and everyone's screen follows the turns" {
  play(() => {
    party = seated_party(["Ann", "Bo"])
    (ann, bo) = (party.tab(0), party.tab(1))
    expect not bo.is_visible("Deal the first hand")
    ann.type("Length", "short")
    ann.click("Deal the first hand")
    expect becomes_true(2s, () => bo.is_visible("Hand 1 of 12"))
    expect bo.is_visible("Waiting for Ann") and not bo.is_visible("Fold")
    expect ann.title() == "Your turn · Fridays" and bo.title() == "Fridays"

    expect ann.is_visible("Your turn. You're holding {party.cards_of(0).total()}.")
    ann.click("Fold")
    wait(2s)
    bo.click("Take the pot")
    expect bo.is_visible("You took the pot unopposed, holding {party.cards_of(1).total()}.")
    expect at_seat(bo, "You", ".chips") == ["51 chips"] and at_seat(bo, "Ann", ".gain") == ["−1"]
    expect at_seat(bo, "You", ".doing") == ["Won 4"]
    bo.click("Next hand")
    expect bo.is_visible("Waiting for Ann")
    wait(2s)
    ann.click("Next hand")
    expect ann.is_visible("Hand 2 of 12") and ann.is_visible("It's Bo's turn.")
  })
}

test "a tab in the background says when it's your turn, well before you can be folded" {
  play(() => {
    party = seated_party(["Ann", "Bo"])
    (ann, bo) = (party.tab(0), party.tab(1))
    for tab in [ann, bo] { tab.hide() }
    party.people[0].send(Server.games.start(party.table_id, :short))
    wait(15s)
    expect [ann.title(), bo.title()] == ["Your turn · Fridays", "Fridays"]
    party.people[0].send(Server.playing.choose(party.hand(), :stay))
    wait(15s)
    expect [ann.title(), bo.title()] == ["Fridays", "Your turn · Fridays"]
  })
}

// What Cy should read if he folds, after Ann and Bo have stayed in with these totals.
fn showdown(anns: Int, bos: Int) -> (Text, List<Text>) {
  if anns > bos {
    return ("Ann took the pot with {anns}.", ["54 chips", "47 chips", "49 chips"])
  }

  if bos > anns {
    return ("Bo took the pot with {bos}.", ["47 chips", "54 chips", "49 chips"])
  }

  ("Ann and Bo split the pot with {bos}.", ["51 chips", "50 chips", "49 chips"])
}

test "a showdown shows the cards, the pot, the winner and the chips" {
  play(() => {
    party = party_of(["Ann", "Bo", "Cy"])
    (anns, bos, tab) = (party.cards_of(0), party.cards_of(1), party.tab(2))
    expect at_seat(tab, "You", ".face") == faces(party.cards_of(2))
    expect tab.count(css(".back")) == 4 and tab.texts(css(".pot strong")) == ["3"]
    for seat in 0..2 {
      party.people[seat].send(Server.playing.choose(party.hand(), :stay))
    }

    wait(2s)
    tab.click("Fold")

    expect at_seat(tab, "Ann", ".face") == faces(anns) and at_seat(tab, "Bo", ".face") == faces(bos)
    expect tab.texts(css(".pot strong")) == ["7"]
    (news, chips) = showdown(anns.total(), bos.total())
    expect tab.is_visible(news) and tab.texts(css(".chips")) == chips
  })
}

test "a rival's ear is drawn twitching on just the hands that it does, and your own never" {
  play(() => {
    party = party_of(["Ann", "Bo"])
    tab = party.tab(0)
    var drawn = List<Bool>()
    for _ in 0..12 {
      wait(1s)
      is_drawn = tab.count(css(".seat[aria-label=Bo] .twitching")) == 1
      expect at_seat(tab, "Bo", ".ear") == [if is_drawn { "Twitching!" } else { "Ear is still" }]
      expect tab.count(css(".mine .twitching")) == 0
      expect at_seat(tab, "You", ".ear") == ["You can't tell"]
      drawn.push(is_drawn)
      party.next_hand()
    }

    last = party.sight(0)
    habit = last.seats[1].last_habit else never
    hands = last.past + [last.hand]
    expect drawn == hands.map(hand => habit.fits(hand.holdings[1].cards else never))
  })
}

test "a choice counts once, whatever the network does" {
  play(() => {
    party = party_of(["Ann", "Bo"])
    tab = party.tab(0)
    tab.set_network(each(:lost_request(1), :lost_reply(1), :repeat(5s)))
    tab.click("Stay in for 2")
    wait(45s)
    expect at_seat(tab, "You", ".chips") == ["47 chips"] and tab.is_visible("It's Bo's turn.")
    expect not tab.has_text(css("body"), "It isn't your turn.")
  })
}

test "a second device that's behind is told why its choice didn't count" {
  play(() => {
    party = party_of(["Ann", "Bo"])
    tab = party.tab(0)
    tab.set_network(:late_request(2s))
    tab.click("Fold")
    party.people[0].send(Server.playing.choose(party.hand(), :stay))
    expect becomes_true(10s, () => tab.has_text(css("body"), "It isn't your turn."))
    expect party.sight(0).hand.holdings[0].choice == some(:stay)
  })
}

test "a stare is seen by its target, and is settled when the cards are shown" {
  play(() => {
    party = party_of(["Ann", "Bo", "Cy"])
    (ann, bo, is_right) = (party.tab(0), party.tab(1), each(true, false))
    bet = party.bet_on_total(1, is_right).label
    ann.click("Stare at Bo")
    ear = if party.sight(2).hand.holdings[1].twitches == true { "twitching" } else { "still" }
    expect ann.has_text(css("dialog"), "Their ear is {ear}.")
    ann.click(bet)
    ann.click(css("dialog button.primary"))
    expect at_seat(ann, "You", ".stare") == ["Staring at Bo: {bet}"]
    expect not ann.is_visible("Stare at Cy")
    expect becomes_true(2s, () => at_seat(bo, "Ann", ".stare") == ["Staring at you"])

    party.play_out(:fold)
    wait(2s)
    expect at_seat(bo, "Ann", ".stare") == [if is_right { "Read you right" } else { "Misread you" }]
    expect at_seat(bo, "You", ".chips") == [if is_right { "47 chips" } else { "52 chips" }]
  })
}

test "a player whose chips are below zero is still dealt in, and can stay in" {
  play(() => {
    party = stacked_party(["Ann", "Bo"], best: 0)
    for _ in 1..=9 {
      party.stare(1, at: 0, bet: :pair)
      party.next_hand()
    }

    tab = party.tab(1)
    expect tab.is_visible("Hand 10 of 12")
    expect at_seat(tab, "You", ".chips") == ["-5 chips"]
    expect at_seat(tab, "Ann", ".chips") == ["103 chips"]
    tab.click("Stay in for 2")
    expect at_seat(tab, "You", ".chips") == ["-7 chips"]
  })
}

test "a player who tries each habit in turn is wrong until they're right, and everyone hears" {
  play(() => {
    party = party_of(["Ann", "Bo", "Cy"])
    (ann, bo) = (party.tab(0), party.tab(1))
    for habit in Habit.all[..11] {
      ann.click("Name my habit")
      expect ann.has_text(css("dialog"), "you win 8 chips and a new habit. If not, it costs you 2.")
      ann.click(habit.label)
      ann.click("Seal my guess")
      expect ann.is_visible("Sealed: {habit.label}")
      party.next_hand()
      wait(2s)
      if ann.is_visible("You named it! Your ear twitched on {habit.condition}.") {
        expect bo.texts(css(".verdict"))
          == ["Ann named it! Their ear twitched on {habit.condition}."]
        party.people[1].send(Server.playing.guess(party.hand(), party.wrong_guess_for(1)))
        party.play_out()
        party.people[0].send(Server.games.end_early(party.hand()))
        wait(2s)
        expect bo.texts(css(".standings .badge")) == ["Named 1 habit"]
        return
      }

      expect ann.is_visible("You guessed wrong. Your habit wasn't {habit.condition}.")
      ann.click(role(:tab, "You"))
      expect ann.is_disabled("Bring back {habit.label}")
      expect bo.texts(css(".verdict")) == ["Ann tried to name their habit, and missed."]
    }
  })
}

test "a guess can be withdrawn" {
  play(() => {
    party = party_of(["Ann", "Bo"])
    party.people[0].send(Server.playing.guess(party.hand(), :pair))
    tab = party.tab(0)
    tab.click("Withdraw your guess of Pair")
    expect tab.is_visible("Name my habit") and party.sight(0).hand.holdings[0].guess is none
  })
}

// ## Who has stayed in

// The words under each of these players, once the tab has caught up.
fn words_under(tab: BrowserTab, names: [Str]) -> List<Text> {
  wait(1s)
  names.flat_map(name => at_seat(tab, name, ".doing"))
}

test "a choice or a win still shows once its player has sat out or left" {
  play(() => {
    party = stacked_party(["Ann", "Bo", "Cy", "Di"], best: 1)
    [ann, bo, cy, _] = party.people else never
    (tab, hand) = (party.tab(3), party.hand())
    ann.send(Server.playing.choose(hand, :fold))
    for (person, choice) in [(bo, Choice.stay), (cy, Choice.fold)] {
      person.send(Server.playing.choose(hand, choice))
      person.send(Server.playing.set_away(hand, true))
    }

    expect words_under(tab, ["Ann", "Bo", "Cy"])
      == ["Folded", "Stayed in, sitting out", "Folded, sitting out"]
    for person in [bo, cy] { person.send(Server.seats.leave(party.table_id)) }
    expect words_under(tab, ["Bo", "Cy"]) == ["Stayed in, has left", "Folded, has left"]
    tab.click("Stay in for 2")
    expect words_under(tab, ["Bo"]) == ["Won 8, has left"]
  })
}

test "someone who sits out or leaves before their turn is just that, until the house has chosen" {
  play(() => {
    party = stacked_party(["Ann", "Bo", "Cy"], best: 2)
    [_, bo, cy] = party.people else never
    (tab, hand) = (party.tab(0), party.hand())
    bo.send(Server.playing.set_away(hand, true))
    cy.send(Server.seats.leave(party.table_id))
    expect words_under(tab, ["Bo", "Cy"]) == ["Sitting out", "Has left"]
    tab.click("Stay in for 2")
    wait(5s)
    expect words_under(tab, ["Bo", "Cy"]) == ["Folded, sitting out", "Folded, has left"]
  })
}

test "a winner who sits out is shown as both, and someone who is ready as just that" {
  play(() => {
    party = stacked_party(["Ann", "Bo", "Cy"], best: 1)
    party.play_out()
    party.people[2].send(Server.playing.get_ready(party.hand()))
    for person in party.people[1..] { person.send(Server.playing.set_away(party.hand(), true)) }
    expect words_under(party.tab(0), ["Bo", "Cy"]) == ["Won 9, sitting out", "Ready"]
  })
}

type Doing = choose | sit_out | be_back | leave | sit_down | keep_waiting

// Ann is last to choose in hand 2, and never does, so it lasts as long as the test.
test "whatever the others do, the table says just who has stayed in and who has folded" (
  seed: u32,
) {
  play(() => {
    names: [Str] = ["Ann", "Bo", "Cy", "Di", "Ed"]
    party = stacked_party(names, best: 1)
    party.next_hand()
    (tab, hand) = (party.tab(0), party.hand())
    var rng = random.new(seed)
    for _ in 0..20 {
      (seat, choice) = (1 + rng.below(4), Choice.all[rng.below(2)])
      person = party.people[seat]

      // It doesn't matter if a step is refused.
      match Doing.all[rng.below(Doing.all.size)] {
        :choose => if party.sight(0).hand.turn is some(turn) and turn != 0 {
          _ = party.people[turn].post_call(Server.playing.choose(hand, choice))
        }
        :sit_out => _ = person.post_call(Server.playing.set_away(hand, true))
        :be_back => _ = person.post_call(Server.playing.set_away(hand, false))
        :leave => _ = person.post_call(Server.seats.leave(party.table_id))
        :sit_down => party.come_back(seat)
        :keep_waiting => {
          wait(1m)
          _ = party.people[0].post_call(Server.playing.hurry(hand))
        }
      }

      // The house has then taken every turn that it's going to.
      wait(10s)
      for i, words in words_under(tab, names[1..]) {
        made = party.sight(0).hand.holdings[i + 1].choice
        expect words.starts_with("Stayed in") == (made == some(:stay))
        expect words.starts_with("Folded") == (made == some(:fold))
      }
    }
  })
}

// ## The notebook

fn pile(tab: BrowserTab, title: Str, only: Str = "") -> List<Text> {
  tab.texts(css("aside dd[aria-label='{title}'] {only} .face"))
}

test "the notebook sorts a rival's hands by their ear, and rings those that fit a theory" {
  play(() => {
    party = party_of(["Ann", "Bo", "Cy"])
    var twitched = List<Cards>(), still = List<Cards>()
    for _ in 0..10 {
      edit sorted = if party.sight(1).hand.holdings[2].twitches == true { twitched } else { still }
      sorted.push(party.cards_of(2))
      party.next_hand()
    }

    tab = party.tab(0)
    tab.click(role(:tab, "Cy"))
    expect pile(tab, "Twitched on") == twitched.flat_map(faces)
    expect pile(tab, "Was still on") == still.flat_map(faces)
    tab.click("Try A 9 or a 10")
    expect pile(tab, "Was still on", ".fits") == still.filter(it => it.high >= 9).flat_map(faces)
  })
}

test "a player's own page has the hands that were stared at" {
  play(() => {
    party = party_of(["Ann", "Bo"])
    first = party.cards_of(0)
    party.stare(1, at: 0, bet: party.bet_on_total(0, is_right: true))
    party.next_hand()
    second = party.cards_of(0)
    party.next_hand()

    tab = party.tab(0)
    tab.click(role(:tab, "You"))
    expect pile(tab, "They stared, and were right") == faces(first)
    expect pile(tab, "They stared, and were wrong").is_empty()
    expect pile(tab, "Nobody stared") == faces(second)
  })
}

test "what's crossed out is kept for that player, on that rival's page" {
  play(() => {
    party = party_of(["Ann", "Bo", "Cy"])
    tab = party.tab(0)
    for label in ["Cross out Pair", "Cross out Odd total", "Bring back Pair"] { tab.click(label) }
    tab.reload()
    expect tab.texts(css(".crossed")) == ["Odd total"]
    tab.click("Stare at Bo")
    expect tab.texts(css("dialog .crossed")) == ["Odd total"]
    tab.click("Cancel")
    tab.click(role(:tab, "Cy"))
    expect tab.count(css(".crossed")) == 0 and party.sight(2).crossed_out.is_empty()
  })
}

test "a player who races through their notebook, with two more tabs open, keeps every mark" {
  play(() => {
    party = party_of(["Ann", "Bo", "Cy", "Di", "Ed", "Flo"])
    tabs = List.filled_by(3, _ => party.tab(0))
    for page in ["Bo", "Cy", "Di", "Ed", "Flo", "You"] {
      tabs[0].click(role(:tab, page))
      for habit in Habit.all { tabs[0].click("Cross out {habit.label}") }
    }

    expect party.sight(0).crossed_out.size == 72
  })
}

// ## Whose stares follow the ears

// Ann's and Bo's habits are "8 or less", Cy's is "Pair" and Di's is "Odd total". Whoever isn't
// named below holds 9 and 10.
fn four_friends() -> Party {
  party = seated_party(["Ann", "Bo", "Cy", "Di"])
  var deals = List.filled(12, List.filled(4, Draw { cards: Cards(9, 10) }))
  deals[0][2].cards = Cards(4, 4)
  deals[1][2].cards = Cards(3, 8)
  deals[2][3].cards = Cards(2, 5)
  deals[3][3].cards = Cards(6, 8)
  party.start_with(Luck { habits: [:low_total, :low_total, :pair, :odd], deals })
  party
}

// Plays the first four hands of `four_friends`.
fn play_four_stares(party: Party) {
  for (seat, at, bet) in [(1, 2, Habit.even), (1, 2, :odd), (1, 3, :pair), (0, 3, :both_high)] {
    party.stare(seat, at, bet)
    party.next_hand()
  }
}

// The stares in a seat's column of "Hand by hand", newest first.
fn stares_under(tab: BrowserTab, seat: Int) -> List<Text> {
  tab.texts(css(".history tbody tr > :nth-child({seat + 2}) .stared"))
}

test "the history says which ear a stare was at, unless it's yours, and the table doesn't" {
  play(() => {
    party = four_friends()
    play_four_stares(party)
    [ann, bo, cy] = [0, 1, 2].map(seat => party.tab(seat)) else never
    for tab in [ann, bo, cy] { tab.click("Hand by hand") }
    expect stares_under(ann, 1) == [
      "Misread Di (twitching ear)",
      "Read Cy right (still ear)",
      "Read Cy right (twitching ear)",
    ]
    expect stares_under(ann, 0) == ["Read Di right: Both over 5 (still ear)"]
    expect stares_under(bo, 0) == ["Read Di right (still ear)"]
    cys: List<Text> = ["Misread Di (twitching ear)", "Read you right", "Read you right"]
    expect stares_under(cy, 1) == cys

    party.stare(1, at: 2, bet: :odd)
    party.play_out()
    wait(2s)
    expect at_seat(ann, "Bo", ".stare") == ["Read Cy right"]

    // The end tells Cy his habit, but still not his twitches.
    party.people[0].send(Server.games.end_early(party.hand()))
    wait(2s)
    for tab in [ann, cy] { tab.click("Hand by hand") }
    expect stares_under(ann, 1)[0] == "Read Cy right (still ear)"
    expect stares_under(cy, 1) == ["Read you right"] + cys
  })
}

// The line about stares on someone's page of the notebook, once the tab has caught up.
fn line_on(tab: BrowserTab, name: Str) -> Text {
  wait(2s)
  tab.click(role(:tab, name))
  tab.texts(css(".stare-count")).join("\n")
}

const no_stares = "No stares to go by yet."

test "a stare is counted on its maker's page as soon as its hand is over" {
  play(() => {
    party = four_friends()
    tab = party.tab(0)
    party.stare(1, at: 2, bet: :even)
    expect line_on(tab, "Bo") == no_stares
    party.play_out()
    expect line_on(tab, "Bo") == "Stares: 1 at a twitching ear, 0 at a still one."
    expect line_on(tab, "Cy") == no_stares and at_seat(tab, "Bo", ".stare") == ["Read Cy right"]
    tab.click("Hand by hand")
    expect stares_under(tab, 1) == ["Read Cy right (twitching ear)"]
  })
}

test "stares are counted by the ear, right or wrong, apart from those at you and your own" {
  play(() => {
    party = four_friends()
    play_four_stares(party)
    [ann, bo, cy, di] = [0, 1, 2, 3].map(seat => party.tab(seat)) else never
    expect line_on(ann, "Bo") == "Stares: 2 at a twitching ear, 1 at a still one."
    expect line_on(ann, "You") == ""
    expect line_on(bo, "Ann") == "Stares: 0 at a twitching ear, 1 at a still one."
    expect line_on(cy, "Bo") == "Stares: 1 at a twitching ear, 0 at a still one."
    expect line_on(di, "Bo") == "Stares: 1 at a twitching ear, 1 at a still one."
    expect line_on(di, "Ann") == no_stares
  })
}

test "the count outlasts new habits, leaving and a restart, but not its game" {
  play(() => {
    party = four_friends()
    play_four_stares(party)
    [ann, bo, cy, di] = party.people else never
    (tab, line) = (party.tab(0), "Stares: 2 at a twitching ear, 1 at a still one.")
    bo.send(Server.playing.guess(party.hand(), :low_total))
    cy.send(Server.playing.guess(party.hand(), :pair))
    di.send(Server.seats.leave(party.table_id))
    party.next_hand()
    expect line_on(tab, "Bo") == line and tab.is_visible("Hand 6 of 12")
    expect tab.count(css("aside .exhibit")) == 0

    bo.send(Server.seats.leave(party.table_id))
    scenarios.kill()
    scenarios.start([])
    party.next_hand()
    party.stare(0, at: 2, bet: :odd)
    party.come_back(1)
    party.next_hand()
    tab.reload()
    expect line_on(tab, "Bo") == line and tab.is_visible("Hand 8 of 12")

    // Bo missed Ann's stare in hand 7.
    expect line_on(party.tab(1), "Ann") == "Stares: 0 at a twitching ear, 1 at a still one."

    party.play_out()
    ann.send(Server.games.end_early(party.hand()))
    ann.send(Server.games.start(party.table_id, :short))
    expect line_on(tab, "Bo") == no_stares and tab.is_visible("Hand 1 of 12")
  })
}

test "a regular's stares are counted like a person's" {
  play(() => {
    party = seated_party(["Ann"])
    for _ in 0..2 {
      party.people[0].send(Server.seats.add_regular(party.table_id))
    }

    deal: List<Draw> = [
      Draw { cards: Cards(9, 10) },
      Draw { cards: Cards(9, 10), whim: :feint(0) },
      Draw { cards: Cards(4, 4), whim: :hold_back },
    ]

    party.start_with(Luck { habits: List.filled(3, Habit.pair), deals: List.filled(20, deal) })
    tab = party.tab(0)
    party.play_out()
    expect line_on(tab, "Bramble") == "Stares: 1 at a twitching ear, 0 at a still one."
    expect line_on(tab, "Clover") == no_stares
  })
}
