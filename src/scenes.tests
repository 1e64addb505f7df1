// What the scenes share: tables of people, games for them to play, and ways to read their screens.
// It has no tests of its own. `play` is in main.tests, and making an account is in account.tests.
import test_tabs { BrowserTab, css }
import server/private_rows { Private }
import server/rules
import server/saved_state
import server/scenarios { TestClient, kill }
import ../share/habits { Cards, Habit }
import ../share/house_rules { Length }
import ../share/moves { Choice, HandId }
import ../share/sight { Sight }
import ./account { joined, joined_as }
import ./game/game { Game }
import ./game/luck { Draw, Luck }
import ./games { SeenGame }
import ./playing
import ./seats
import ./state { CardTable }
import ./tables

// ## Tables

pub fn people_named(names: [Str]) -> List<TestClient> {
  List.filled_by(names.size, i => joined_as("person-{i}", names[i]))
}

// Opens a table for the first of these people, seats the rest in order, and returns its id.
pub fn table_for(people: [TestClient]) -> Text {
  id = people[0].send(Server.tables.open("Fridays"))
  for guest in people[1..] { _ = guest.send(Server.seats.join(code_of(people[0], id))) }
  id
}

pub fn code_of(guest: TestClient, table_id: Str) -> Text {
  guest.send(Server.tables.lobby(table_id)).code
}

pub fn id_in_seat(guest: TestClient, table_id: Str, seat: Int) -> Text {
  copy guest.send(Server.tables.lobby(table_id)).guests[seat].id
}

pub fn names_at(guest: TestClient, table_id: Str) -> List<Text> {
  guest.send(Server.tables.lobby(table_id)).guests.map(other => other.name)
}

// ## Parties

// People who are playing a game together, by seat. The first is the host.
pub data Party { table_id: Text, people: List<TestClient> }

pub fn party_of(names: [Str], length: Length = :short) -> Party {
  people = names.map(name => joined(name))
  table_id = table_for(people)
  people[0].send(Server.games.start(table_id, length))
  Party { table_id, people }
}

// A game in which everyone's habit is "Odd total", and the spot `best` always has the best cards.
pub fn stacked_party(names: [Str], best: Int, hands: Size = 12) -> Party {
  people = people_named(names)
  party = Party { table_id: table_for(people), people }
  deal =
    List.filled_by(6, spot => Draw { cards: if spot == best { Cards(9, 10) } else { Cards(1, 2) } })
  party.start_with(Luck { habits: List.filled(12, Habit.odd), deals: List.filled(hands, deal) })
  party
}

// Starts a game with these habits and deals. No route allows that, so it's done with the server
// off.
pub fn Party.start_with(self, luck: Luck) {
  host_id = id_in_seat(@people[0], @table_id, 0)
  kill()
  scenarios.main_host().run_function(() => {
    with saved_state.Store = state.database.open(state.store_options) {
      state.database.change(rules.no_caller(), (db, tx) => {
        saved_state.act_as(edit tx, host_id)
        table = db.tables.get(@table_id) else never
        game_id = tx.new_id()
        db.games.insert(game_id, Private(@table_id, Game(table.players, luck, tx.now)))
        db.tables.put(@table_id, CardTable { ..table, game_id })
      })
    }
  })

  scenarios.start([])
}

// Seats someone at the table, who is then the last of the party.
pub fn Party.joined_by(self, name: Str) -> Party {
  late = joined(name)
  _ = late.send(Server.seats.join(code_of(@people[0], @table_id)))
  Party { ..self, people: @people + [late] }
}

pub fn come_back(party: Party, seat: Int) {
  _ = party.people[seat].send(Server.seats.join(code_of(party.people[0], party.table_id)))
}

// ## Playing

pub fn Party.seen(self, seat: Int) -> SeenGame {
  @people[seat].send(Server.games.latest(@table_id)) else panic("they weren't dealt in")
}

pub fn Party.sight(self, seat: Int) -> Sight { @seen(seat).sight }

pub fn Party.hand(self) -> HandId { @seen(0).hand_id }

pub fn own_cards(party: Party, seat: Int) -> Cards {
  party.sight(seat).hand.holdings[seat].cards else panic("they see their own")
}

// A habit that would have made this seat's ear do the opposite of what Ann sees it doing.
pub fn a_wrong_guess(party: Party, seat: Int) -> Habit {
  (cards, twitches) = (own_cards(party, seat), party.sight(0).hand.holdings[seat].twitches)
  Habit.all.first_where(habit => habit.fits(cards) != twitches) else never
}

pub fn Party.play_out(self, choice: Choice = :stay) {
  while @sight(0).hand.turn is some(seat) {
    if is_up_to_them(@sight(0), seat) {
      @people[seat].send(Server.playing.choose(@hand(), choice))
    } else {
      scenarios.wait(3s)
    }
  }
}

// Everyone folds but this seat.
pub fn Party.leave_pot_to(self, winner: Int) {
  while @sight(0).hand.turn is some(seat) {
    choice = if seat == winner { Choice.stay } else { Choice.fold }
    @people[seat].send(Server.playing.choose(@hand(), choice))
  }
}

// A party's people may have left, or be waiting, and the house takes some turns.
pub fn Party.next_hand(self) {
  @play_out()
  (hand, sight) = (@hand(), @sight(0))
  for seat in sight.hand.order.sorted().filter(it => is_up_to_them(sight, it)) {
    @people[seat].send(Server.playing.get_ready(hand))
  }
}

fn is_up_to_them(sight: Sight, seat: Int) -> Bool {
  not sight.seats[seat].has_left and not sight.seats[seat].is_regular
}

// ## Screens

pub fn Party.tab(self, seat: Int) -> BrowserTab { @people[seat].open_tab("/tables/{@table_id}") }

// The texts of a part of someone's place at the table.
pub fn at_seat(tab: BrowserTab, name: Str, part: Str) -> List<Text> {
  tab.texts(css(".seat[aria-label={name}] {part}"))
}

// The words under the question that's being asked.
pub fn warning(tab: BrowserTab) -> Text { tab.texts(css("dialog p")).join("\n") }

// Each line of the results, as in "1st Bo, 74 chips, 12 hands".
pub fn standings(tab: BrowserTab) -> List<Text> {
  [places, names, chips, hands] = [
    ".place", ".standings strong", ".final-chips", ".hands-played",
  ].map(part => tab.texts(css(part))) else never
  List.filled_by(places.size, i => "{places[i]} {names[i]}, {chips[i]}, {hands[i]}")
}
