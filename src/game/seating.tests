import ../../share/evidence
import ../../share/habits { Card, Cards }

// A game for these people, with habits to spare. Every hand deals each spot the same cards, and
// everyone's ear twitches on a pair.
fn game_of(names: [Str], cards: [(Card, Card)] = [], hands: Size = 12) -> Game {
  deal = List.filled_by(6, spot => {
    (a, b) = cards.get(spot) else (1, 2)
    Draw { cards: Cards(a, b) }
  })

  luck = Luck { habits: List.filled(12, Habit.pair), deals: List.filled(hands, deal) }
  Game(players(names), luck, Moment.epoch())
}

fn person(name: Str) -> Player { Player { id: name, name } }

fn numbers(sight: Sight) -> List<Int> { (sight.past + [sight.hand]).map(hand => hand.number) }

// ## Arriving

test "a newcomer is dealt in at the next deal, last in the order, and owes nothing before it" {
  var game = game_of(["ann", "bo", "cy"], [(9, 9)])
  game.habits[3] = :small_card
  for _ in 0..2 { next_hand(edit game) }
  game.arrive(person("di"))
  expect game.hand.seat_to_choose() == 2 and game.seat_of("di") is none
  expect game.waiters(at_table(game)) == [Waiter { id: "di", name: "di", until: :next_hand }]
  expect game.stare(0, Stare { target: 3, bet: :odd }) fails _

  game.guess(0, :pair)
  play_out(edit game)
  expect game.chips() == [68, 41, 41]
  for seat in 0..3 { game.get_ready(seat) }
  dis = game.sight(3)
  expect dis.hand.order == [3, 0, 1, 2] and numbers(dis) == [4]
  expect dis.seats.map(seat => seat.chips) == [68 + 8 - 1, 41 - 4 - 1, 41 - 4 - 1, 49]
  expect dis.seats.sum(seat => seat.chips) + dis.hand.pot == 200
  expect dis.hand.holdings.count((_, holding) => holding.twitches is not none) == 3
  expect game.sight(0).hand.holdings[3].twitches == true

  next_hand(edit game)
  expect game.hand.seat_to_choose() == 0
  expect evidence.cards_by_ear(game.sight(3), 1, twitched: false).size == 1
  expect evidence.cards_by_ear(game.sight(1), 3, twitched: true).size == 1
}

test "newcomers keep the order that they last sat down in, and one who leaves first was never in" {
  var game = game_of(["ann", "bo"])
  for name in ["cy", "di", "ed"] { game.arrive(person(name)) }
  for name in ["cy", "di"] { game.leave(name) }
  game.arrive(person("cy"))
  next_hand(edit game)
  expect game.players() == players(["ann", "bo", "ed", "cy"])
}

test "a newcomer was never in a game that ends before their first hand" {
  var game = game_of(["ann", "bo"], hands: 1)
  game.arrive(person("cy"))
  expect game.waiters(at_table(game)).map(waiter => waiter.until) == [:next_game]
  next_hand(edit game)
  expect game.is_over and game.seat_of("cy") is none and game.chips() == [50, 50]
}

test "in a game that an earlier release began, a newcomer waits for the next game" {
  var game = saved_with_fixed_seats()
  game.arrive(person("di"))
  expect game == saved_with_fixed_seats()
  expect game.waiters([person("di")]).map(waiter => waiter.until) == [:next_game]
}

// ## Leaving and coming back

fn chips_before_antes(game: Game) -> List<Int> { chips_after(game.past, game.seats.size) }

// Ann has 8 and 9, Bo two 10s, and Cy 2 and 3. Bo leaves in the first hand, and the second is
// dealt.
fn after_bo_leaves() -> Game {
  var game = game_of(["ann", "bo", "cy"], [(8, 9), (10, 10), (2, 3)])
  for subject in [0, 2] { game.cross_out(1, Mark { subject, habit: :pair }, true) }
  game.stare(1, Stare { target: 2, bet: :even })
  game.guess(1, :odd)
  game.stare(0, Stare { target: 1, bet: :pair })
  game.choose(0, :stay)
  game.leave("bo")
  expect game.playing_seat("bo") is none and game.viewing_seat("bo") is none
  game.take_house_turn()
  game.choose(2, :stay)
  expect game.hand.holdings[1].choice == some(:fold) and game.hand.winnings() == [7, 0, 0]
  expect game.chips() == [56, 44, 50]
  for seat in [0, 2] { game.get_ready(seat) }
  game
}

test "a leaver's hand is settled as usual, and later ones cost them nothing" {
  var game = after_bo_leaves()
  expect chips_before_antes(game) == [57, 42, 51]
  expect game.hand.pot() == 2 and game.sight(0).hand.order == [2, 0]
  expect game.stare(0, Stare { target: 1, bet: :pair }) fails e
    and e.message == "You can only stare at a rival."

  // Cy now has Bo's spot and so two 10s, which win him 3 before he pays for Ann's guess.
  game.guess(0, :pair)
  next_hand(edit game)
  expect chips_before_antes(game) == [57 - 3 + 4, 42, 51 + 3 - 4]
}

test "someone who comes back has their seat as they left it, and sees nothing that they missed" {
  var game = after_bo_leaves()
  game.guess(0, :pair)
  for _ in 2..4 { next_hand(edit game) }
  game.arrive(person("bo"))
  expect game.viewing_seat("bo") is none
  expect game.waiters(at_table(game)) == [Waiter { id: "bo", name: "bo", until: :next_hand }]
  play_out(edit game)
  for seat in [0, 2] { game.get_ready(seat) }

  bos = game.sight(1)
  expect bos.hand.order == [0, 1, 2] and numbers(bos) == [1, 5] and bos.seats[1].chips == 41
  expect game.habits[1] == :pair and evidence.wrong_guesses(bos) == [:odd]
  expect evidence.cards_by_ear(bos, 2, twitched: false) == [Cards(2, 3)]
  expect [true, false].all(twitched => evidence.cards_by_ear(bos, 0, twitched).is_empty())
  expect bos.crossed_out == [Mark { subject: 2, habit: :pair }]
}

test "someone who is back before the next deal is in at once, and is waited for until they go" {
  var game = game_of(["ann", "bo", "cy"], [(3, 4), (9, 10)])
  for seat in 0..2 { game.choose(seat, :stay) }
  game.set_away(1, true)
  game.leave("bo")
  game.choose(2, :fold)
  expect game.chips() == [47, 54, 49]

  game.arrive(person("bo"))
  expect game.viewing_seat("bo") == 1 and game.sight(1).seats[1].chips == 54
  for seat in [0, 2] { game.get_ready(seat) }
  expect game.hand_number() == 1
  game.leave("bo")
  expect game.hand_number() == 2 and game.hand.seats == [0, 2]
}

test "a leaver doesn't ask for a deal, though they were ready" {
  var game = game_of(["ann", "bo", "cy"])
  play_out(edit game)
  game.get_ready(1)
  game.leave("bo")
  for seat in [0, 2] { game.set_away(seat, true) }
  expect game.hand_number() == 1
}

test "a habit that a leaver named is replaced as it's shown, though they get no cards" {
  var game = game_of(["ann", "bo", "cy"])
  game.guess(1, :pair)
  game.leave("bo")
  next_hand(edit game)
  expect game.sight(0).past[0].holdings[1].guess == some(:right(:pair))
  expect game.habits[1] == :neighbors
}

test "a regular who is removed is folded, and a leaver who is the last one in takes the pot" {
  var game = game_of(["ann", "bo", "cy"], [(1, 2), (10, 10)])
  game.seats[1].player = Player.of(:clover)
  game.hand.holdings[1].whim = :feint(0)
  for id in ["regular-clover", "cy"] { game.leave(id) }
  game.choose(0, :fold)
  for _ in 0..2 { game.take_house_turn() }
  expect game.chips() == [49, 49, 52] and game.hand.holdings[1].stare is none
}

// Ann and Bo play five hands, in which he wins 10 chips in all, and he leaves.
fn after_five_alone() -> Game {
  var game = game_of(["ann", "bo"], [(1, 2), (10, 10)])
  for number in 1..=5 {
    if number > 1 { next_hand(edit game) }
    game.stare(1, Stare { target: 0, bet: if number == 1 { Habit.pair } else { Habit.odd } })
    while game.hand.seat_to_choose() is some(seat) {
      game.choose(seat, if seat == 1 { Choice.stay } else { Choice.fold })
    }
  }

  game.leave("bo")
  game
}

test "with fewer than two to deal to, the game ends in place of the deal, and no sooner" {
  var game = after_five_alone()
  expect not game.is_over and game.sight(0).seats.all(seat => seat.last_habit is none)
  game.get_ready(0)
  expect game.is_over and game.length() == 5
  expect game.sight(0).seats.map(seat => (seat.chips, seat.hands, seat.has_left, seat.last_habit))
    == [(40, 5, false, some(:pair)), (60, 5, true, some(:pair))]
}

test "a regular who is seated in time keeps the game going, and knows nothing of earlier hands" {
  var game = after_five_alone()
  game.arrive(Player.of(:hazel))
  game.get_ready(0)
  expect game.sight(2).hand.order.sorted() == [0, 2] and numbers(game.sight(2)) == [6]
}

test "someone who missed the last hand sees the results, and still just their own hands" {
  var game = after_bo_leaves()
  game.arrive(person("bo"))
  play_out(edit game)
  game.end_early()
  bos = game.sight(game.viewing_seat("bo") else never)
  expect numbers(bos) == [1] and bos.finished_hands().size == 1
  expect bos.seats.map(seat => (seat.hands, seat.has_left)) == [(2, false), (1, false), (2, false)]
}

test "the places go by the final hand only if it was dealt" {
  hands = each(2, 3)
  var game = game_of(["ann", "bo", "cy"], hands: hands)
  game.leave("cy")
  next_hand(edit game)
  game.arrive(person("cy"))
  play_out(edit game)
  game.leave("bo")
  expect game.sight(0).seats.all(seat => not seat.has_place)
  game.end_early()
  expect game.have_places() == [true, hands == 2, hands == 3]
}

test "people leave and come back in a game that an earlier release began" {
  var game = saved_with_fixed_seats()
  game.leave("bo")
  for _ in 2..4 { next_hand(edit game) }
  game.arrive(person("bo"))
  for _ in 4..=5 { next_hand(edit game) }
  expect game.is_over and numbers(game.sight(1)) == [1, 2, 5] and game.chips().sum() == 150
}
