import ../../share/habits { Card }

// Deals the same cards in every hand.
pub fn stacked(seats: [(Habit, Card, Card)], hands: Size = 3) -> Luck {
  deal = seats.map(((_, a, b)) => Draw { cards: Cards(a, b) })
  Luck { habits: seats.map(seat => seat.0), deals: List.filled(hands, deal) }
}

test "every card and habit comes up, but never a fifth of one card" {
  var seen = Set<Int>()
  for deal in shuffle(6, 500).deals {
    cards: List<Int> = deal.flat_map(draw => [Int(draw.cards.low), Int(draw.cards.high)])
    expect cards.all(card => cards.count(other => other == card) <= 4)
    for card in cards { seen.add(card) }
  }

  expect seen.size == 10
  expect Set.of(shuffle(500, 0).habits).size == 12
}

test "one seat's habits say nothing of another's" {
  games = List.filled_by(5000, _ => shuffle(3, 1))
  for (rival, me) in [(0, 1), (0, 2), (1, 2)] {
    expect Set.of(games.map(it => (it.habits[rival], it.habits[me]))).size == 12 * 12
    expect Set.of(games.map(it => (it.deals[0][rival].shift, it.deals[0][me].shift))).size
      == 11 * 11
  }
}

test "any other habit can follow a named one" {
  draws = shuffle(6, 100).deals.flat_map(deal => deal)
  expect Set.of(draws.map(draw => draw.habit_after(:odd))).size == 11
}
