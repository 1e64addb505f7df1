import ../../share/evidence
import ../../share/habits { Card, Cards }

// A game for these people, with habits to spare. Every hand deals each spot the same cards, and
// everyone's ear twitches on a pair.
fn game_of(names: [Str], cards: [(Card, Card)] = [], hands: Size = 12) -> Game {
  deal = List.filled_by(6, spot => {
    (a, b) = cards.get(spot) else (1, 2)
    Draw { cards: Cards(a, b) }
  })

  luck = Luck { habits: List.filled(12, Habit.pair), deals: List.filled(hands, deal) }
  Game(players(names), luck, Moment.epoch())
}

fn person(name: Str) -> Player { Player { id: name, name } }

fn numbers(sight: Sight) -> List<Int> { (sight.past + [sight.hand]).map(hand => hand.number) }

// ## Arriving

test "a newcomer is dealt in at the next deal, last in the order, and owes nothing before it" {
  var game = game_of(["ann", "bo", "cy"], [(9, 9)])
  game.habits[3] = :small_card
  for _ in 0..2 { next_hand(edit game) }
  game.arrive(person("di"))
  expect game.hand.seat_to_choose() == 2 and game.seat_of("di") is none
  expect game.waiters(at_table(game)) == [Waiter { id: "di", name: "di", until: :next_hand }]
  expect game.stare(0, Stare { target: 3, bet: :odd }) fails _

  game.guess(0, :pair)
  play_out(edit game)
  expect game.chips() == [68, 41, 41]
  for seat in 0..3 { game.get_ready(seat) }
  dis = game.sight(3)
  expect dis.hand.order == [3, 0, 1, 2] and numbers(dis) == [4]
  expect dis.seats.map(seat => seat.chips) == [68 + 8 - 1, 41 - 4 - 1, 41 - 4 - 1, 49]
  expect dis.seats.sum(seat => seat.chips) + dis.hand.pot == 200
  expect dis.hand.holdings.count((_, holding) => holding.twitches is not none) == 3
  expect game.sight(0).hand.holdings[3].twitches == true

  next_hand(edit game)
  expect game.hand.seat_to_choose() == 0
  expect evidence.cards_by_ear(game.sight(3), 1, twitched: false).size == 1
  expect evidence.cards_by_ear(game.sight(1), 3, twitched: true).size == 1
}

test "newcomers keep the order that they last sat down in, and one who leaves first was never in" {
  var game = game_of(["ann", "bo"])
  for name in ["cy", "di", "ed"] { game.arrive(person(name)) }
  for name in ["cy", "di"] { game.leave(name) }
  game.arrive(person("cy"))
  next_hand(edit game)
  expect game.players() == players(["ann", "bo", "ed", "cy"])
}

test "a newcomer was never in a game that ends before their first hand" {
  var game = game_of(["ann", "bo"], hands: 1)
  game.arrive(person("cy"))
  expect game.waiters(at_table(game)).map(waiter => waiter.until) == [:next_game]
  next_hand(edit game)
  expect game.is_over and game.seat_of("cy") is none and game.chips() == [50, 50]
}

test "in a game that an earlier release began, a newcomer waits for the next game" {
  var game = saved_with_fixed_seats()
  game.arrive(person("di"))
  expect game == saved_with_fixed_seats()
  expect game.waiters([person("di")]).map(waiter => waiter.until) == [:next_game]
}
