import ../../share/habits { Card }
import ./game { Game }
import ./luck { Draw, Luck }
import ./player { Player }

// Ann, whose ear twitches on 14 or more, has played these hands against Clover, who has 6 and 7 in
// each. Returns what Clover sees at the start of the last.
fn clover_after(anns: [(Card, Card)]) -> Sight {
  deals: List<List<Draw>> =
    anns.map(((a, b)) => [Draw { cards: Cards(a, b) }, Draw { cards: Cards(6, 7) }])
  players = [Player { id: "ann", name: "Ann" }, Player { id: "clover", name: "Clover" }]
  var current = Game(players, Luck { habits: [:high_total, :pair], deals }, Moment.epoch())
  for _ in 1..anns.size { game.next_hand(edit current) }
  current.sight(1)
}

test "a regular doesn't stare at an ear that they know nothing about" {
  expect stare(clover_after([(9, 9)])) is none
}

test "a regular who has learned a habit stares and folds at a twitch, and stays without one" {
  lessons: List<(Card, Card)> = [(5, 10), (7, 7), (1, 10)]
  twitching = clover_after(lessons + [(8, 9)])
  expect suspects(twitching, 0) == [:high_total]
  expect stare(twitching) == Stare { target: 0, bet: :high_total }
  expect Regular.clover.choice(twitching) is :fold

  still = clover_after(lessons + [(3, 9)])
  expect stare(still) is none and Regular.clover.choice(still) is :stay
}

test "a regular names their habit after being read three times" {
  var current = game.sample()
  for _ in 0..3 {
    expect guess(current.sight(0)) is none
    current.stare(1, Stare { target: 0, bet: :pair })
    game.next_hand(edit current)
  }

  expect guess(current.sight(0)) == some(:pair)
}
