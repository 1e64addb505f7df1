// What the scenes share: tables of people, games for them to play, and ways to read their screens.
// It has no tests of its own. `play` is in main.tests, and making an account is in account.tests.
import test_tabs { BrowserTab, css }
import server/private_rows { Private }
import server/rules
import server/saved_state
import server/scenarios { TestClient, kill }
import ../share/habits { Cards, Habit }
import ../share/house_rules { Length }
import ../share/moves { Choice, HandId, Stare }
import ../share/sight { Sight }
import ./account { joined_as }
import ./game/game { Game }
import ./game/luck { Draw, Luck }
import ./games { SeenGame }
import ./playing
import ./seats
import ./state { CardTable, TableName }
import ./tables

// ## People and tables

// Their addresses go by their order, so that they may have any names, even the same one.
pub fn people_named(names: [Str]) -> List<TestClient> {
  List.filled_by(names.size, number => person(number, names[number]))
}

fn person(number: Int, name: Str) -> TestClient { joined_as("person-{number}", name) }

// Opens a table for the first of these people, seats the rest in order, and returns its id.
pub fn table_for(people: [TestClient], name: TableName = "Fridays") -> Text {
  id = people[0].send(Server.tables.open(name))
  for guest in people[1..] { _ = guest.send(Server.seats.join(code_of(people[0], id))) }
  id
}

pub fn code_of(guest: TestClient, table_id: Str) -> Text {
  guest.send(Server.tables.lobby(table_id)).code
}

pub fn id_in_seat(guest: TestClient, table_id: Str, seat: Int) -> Text {
  copy guest.send(Server.tables.lobby(table_id)).guests[seat].id
}

pub fn names_at(guest: TestClient, table_id: Str) -> List<Text> {
  guest.send(Server.tables.lobby(table_id)).guests.map(other => other.name)
}

// ## Parties

// People who are at a table together, by seat. The first is the host.
pub data Party { table_id: Text, people: List<TestClient> }

pub fn Party.new(people: [TestClient], table_name: TableName = "Fridays") -> Party {
  Party { table_id: table_for(people, table_name), people }
}

// A party whose game hasn't started.
pub fn seated_party(names: [Str]) -> Party { Party(people_named(names)) }

// A party at the first deal of a shuffled game.
pub fn party_of(names: [Str], length: Length = :short) -> Party {
  party = seated_party(names)
  party.people[0].send(Server.games.start(party.table_id, length))
  party
}

// A game in which everyone's habit is "Odd total", and the spot `best` always has the best cards.
pub fn stacked_party(names: [Str], best: Int, hands: Size = 12) -> Party {
  party = seated_party(names)
  deal =
    List.filled_by(6, spot => Draw { cards: if spot == best { Cards(9, 10) } else { Cards(1, 2) } })
  party.start_with(Luck { habits: List.filled(12, Habit.odd), deals: List.filled(hands, deal) })
  party
}

// Starts a game with these habits and deals. No route allows that, so it's done with the server
// off.
pub fn Party.start_with(self, luck: Luck) {
  host_id = id_in_seat(@people[0], @table_id, 0)
  kill()
  scenarios.main_host().run_function(() => {
    with saved_state.Store = state.database.open(state.store_options) {
      state.database.change(rules.no_caller(), (db, tx) => {
        saved_state.act_as(edit tx, host_id)
        table = db.tables.get(@table_id) else never
        game_id = tx.new_id()
        db.games.insert(game_id, Private(@table_id, Game(table.players, luck, tx.now)))
        db.tables.put(@table_id, CardTable { ..table, game_id })
      })
    }
  })

  scenarios.start([])
}

pub fn Party.code(self) -> Text { code_of(@people[0], @table_id) }

// Seats someone new at the table, who is then the last of the party.
pub fn Party.joined_by(self, name: Str) -> Party {
  late = person(@people.size, name)
  _ = late.send(Server.seats.join(@code()))
  Party { ..self, people: @people + [late] }
}

pub fn Party.leave(self, seat: Int) { @people[seat].send(Server.seats.leave(@table_id)) }

pub fn Party.come_back(self, seat: Int) { _ = @people[seat].send(Server.seats.join(@code())) }

// ## Playing

pub fn Party.seen(self, seat: Int) -> SeenGame {
  @people[seat].send(Server.games.latest(@table_id)) else panic("they weren't dealt in")
}

pub fn Party.sight(self, seat: Int) -> Sight { @seen(seat).sight }

pub fn Party.hand(self) -> HandId { @seen(0).hand_id }

pub fn Party.cards_of(self, seat: Int) -> Cards {
  @sight(seat).hand.holdings[seat].cards else panic("they see their own")
}

// The bet on an odd or an even total that's right about this seat's cards, or else wrong.
pub fn Party.bet_on_total(self, seat: Int, is_right: Bool) -> Habit {
  is_odd = @cards_of(seat).total() % 2 == 1
  if is_odd == is_right { :odd } else { :even }
}

// A habit that would have made this seat's ear do the opposite of what the host sees it doing.
pub fn Party.wrong_guess_for(self, seat: Int) -> Habit {
  (cards, twitches) = (@cards_of(seat), @sight(0).hand.holdings[seat].twitches)
  Habit.all.first_where(habit => habit.fits(cards) != twitches) else never
}

pub fn Party.stare(self, seat: Int, at: Size, bet: Habit) {
  @people[seat].send(Server.playing.stare(@hand(), Stare { target: at, bet }))
}

pub fn Party.play_out(self, choice: Choice = :stay) {
  while @sight(0).hand.turn is some(seat) {
    if is_up_to_them(@sight(0), seat) {
      @people[seat].send(Server.playing.choose(@hand(), choice))
    } else {
      scenarios.wait(3s)
    }
  }
}

// Everyone folds but this seat.
pub fn Party.leave_pot_to(self, winner: Int) {
  while @sight(0).hand.turn is some(seat) {
    choice = if seat == winner { Choice.stay } else { Choice.fold }
    @people[seat].send(Server.playing.choose(@hand(), choice))
  }
}

// A party's people may have left, or be waiting, and the house takes some turns.
pub fn Party.next_hand(self) {
  @play_out()
  (hand, sight) = (@hand(), @sight(0))
  for seat in sight.hand.order.sorted().filter(it => is_up_to_them(sight, it)) {
    @people[seat].send(Server.playing.get_ready(hand))
  }
}

fn is_up_to_them(sight: Sight, seat: Int) -> Bool {
  not sight.seats[seat].has_left and not sight.seats[seat].is_regular
}

// ## Screens

pub fn Party.tab(self, seat: Int) -> BrowserTab { @people[seat].open_tab("/tables/{@table_id}") }

// The texts of a part of someone's seat at the table.
pub fn at_seat(tab: BrowserTab, name: Str, part: Str) -> List<Text> {
  tab.texts(css(".seat[aria-label={name}] {part}"))
}

// The words under the question that's being asked.
pub fn warning(tab: BrowserTab) -> Text { tab.texts(css("dialog p")).join("\n") }

// Each line of the results, as in "1st Bo, 74 chips, 12 hands".
pub fn standings(tab: BrowserTab) -> List<Text> {
  [places, names, chips, hands] = [
    ".place", ".standings strong", ".final-chips", ".hands-played",
  ].map(part => tab.texts(css(part))) else never
  List.filled_by(places.size, i => "{places[i]} {names[i]}, {chips[i]}, {hands[i]}")
}
