import ../../share/habits { Card }

// Deals the same cards in every hand.
pub fn stacked(seats: [(Habit, Card, Card)], hands: Size = 3) -> Luck {
  deal = seats.map(((_, a, b)) => Draw { cards: Cards(a, b) })
  Luck { habits: seats.map(seat => seat.0), deals: List.filled(hands, deal) }
}

test "every card and habit comes up, but never a fifth of one card" {
  var seen = Set<Int>()
  for deal in shuffle(6, 500).deals {
    cards: List<Int> = deal.flat_map(draw => [Int(draw.cards.low), Int(draw.cards.high)])
    expect cards.all(card => cards.count(other => other == card) <= 4)
    for card in cards { seen.add(card) }
  }

  expect seen.size == 10
  expect Set.of(shuffle(500, 0).habits).size == 12
}

test "one seat's habits say nothing of another's" {
  games = List.filled_by(5000, _ => shuffle(3, 1))
  for (rival, me) in [(0, 1), (0, 2), (1, 2)] {
    expect Set.of(games.map(it => (it.habits[rival], it.habits[me]))).size == 12 * 12
    expect Set.of(games.map(it => (it.deals[0][rival].shift, it.deals[0][me].shift))).size
      == 11 * 11
  }
}

test "any other habit can follow a named one" {
  draws = shuffle(6, 100).deals.flat_map(deal => deal)
  expect Set.of(draws.map(draw => draw.habit_after(:odd))).size == 11
}

// Whether `count` is within five standard deviations of one in `odds` of the `tries`.
fn is_one_in(odds: Int, count: Int, tries: Int) -> Bool {
  (count * odds - tries).pow(2) <= 25 * tries * (odds - 1)
}

fn is_feint(draw: Draw) -> Bool { draw.whim is :feint(_) }

test "one whim in ten is to hold back and one is to feint, whatever the hand, cards or habit" {
  var groups = Map<Text, List<Draw>>()
  for _ in 0..1000 {
    luck = shuffle(6, 12)
    for number, deal in luck.deals {
      for seat, draw in deal {
        for group in [
          "all",
          "hand {number}",
          "seat {seat}",
          "total {draw.cards.total()}",
          "habit {luck.habits[seat].name}",
          "shift {draw.shift}",
        ] {
          groups.get_or_insert(group, []).push(draw)
        }
      }
    }
  }

  for _, draws in groups {
    expect is_one_in(10, draws.count(draw => draw.whim is :hold_back), draws.size)
    expect is_one_in(10, draws.count(is_feint), draws.size)
  }

  feints = groups["all"].filter(is_feint)
  for pick in 0..60 {
    expect is_one_in(60, feints.count(draw => draw.whim == :feint(pick)), feints.size)
  }
}

test "a whim says nothing of another seat's, the next hand's or the next game's" {
  games = List.filled_by(10_000, _ => shuffle(2, 2).deals)
  (game, hand, seat) = each((0, 0, 1), (0, 1, 0), (1, 0, 0))
  pairs = List.filled_by(games.size - 1, i => (games[i][0][0], games[i + game][hand][seat]))
  expect is_one_in(100, pairs.count(((a, b)) => is_feint(a) and is_feint(b)), pairs.size)
  both_hold_back = pairs.count(((a, b)) => a.whim is :hold_back and b.whim is :hold_back)
  expect is_one_in(100, both_hold_back, pairs.size)
}
