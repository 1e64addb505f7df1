import ../../share/habits { Card }
import ../../share/sight { SeenStare }
import ./game { Game }
import ./luck { Draw, Luck }
import ./player { Player }

// Ann, whose ear twitches on 14 or more, has played these hands against Clover, who has 6 and 7 in
// each. Returns what Clover sees at the start of the last.
fn clover_after(anns: [(Card, Card)]) -> Sight {
  deals: List<List<Draw>> =
    anns.map(((a, b)) => [Draw { cards: Cards(a, b) }, Draw { cards: Cards(6, 7) }])
  players = [Player { id: "ann", name: "Ann" }, Player { id: "clover", name: "Clover" }]
  var current = Game(players, Luck { habits: [:high_total, :pair], deals }, Moment.epoch())
  for _ in 1..anns.size { game.next_hand(edit current) }
  current.sight(1)
}

test "a regular doesn't stare at an ear that they know nothing about" {
  expect stare(clover_after([(9, 9)]), :ordinary) is none
}

test "a regular who has learned a habit stares and folds at a twitch, and stays without one" {
  lessons: List<(Card, Card)> = [(5, 10), (7, 7), (1, 10)]
  twitching = clover_after(lessons + [(8, 9)])
  expect suspects(twitching, 0) == [:high_total]
  expect stare(twitching, :ordinary) == Stare { target: 0, bet: :high_total }
  expect Regular.clover.choice(twitching) is :fold

  still = clover_after(lessons + [(3, 9)])
  expect stare(still, :ordinary) is none and Regular.clover.choice(still) is :stay
}

test "a regular names their habit after being read three times" {
  var current = game.sample()
  for _ in 0..3 {
    expect guess(current.sight(0)) is none
    current.stare(1, Stare { target: 0, bet: :pair })
    game.next_hand(edit current)
  }

  expect guess(current.sight(0)) == some(:pair)
}

// ## Feinting and holding back

// The first player is a person who always stays in, and the house plays the rest.
fn play_hand(edit current: Game) {
  while current.sight(0).hand.turn is some(seat) {
    if seat == 0 { current.choose(0, :stay) } else { current.take_house_turn() }
  }
}

// Ann holds these cards against Clover, who has 6 and 7 in each hand, and this whim in the last.
// Returns the game as the last is dealt.
fn against_clover(habit: Habit, anns: [(Card, Card)], whim: Whim) -> Game {
  var deals: List<List<Draw>> =
    anns.map(((a, b)) => [Draw { cards: Cards(a, b) }, Draw { cards: Cards(6, 7) }])
  deals[anns.size - 1][1].whim = whim
  players = game.players(["Ann"]) + [Player.of(:clover)]
  var current = Game(players, Luck { habits: [habit, :pair], deals }, Moment.epoch())
  for _ in 1..anns.size {
    play_hand(edit current)
    current.get_ready(0)
  }

  expect suspects(current.sight(1), 0) == [habit]
  current
}

test "a regular who holds back doesn't stare at a twitch that they've learned, and still folds" {
  (whim, made, gain) = each<(Whim, SeenStare?, Int)>(
    (:ordinary, SeenStare { target: 0, bet: :high_total, is_right: true }, 2 - 1),
    (:hold_back, none, -1),
  )

  var current = against_clover(:high_total, [(5, 10), (7, 7), (1, 10), (8, 9)], whim)
  play_hand(edit current)
  clovers = current.sight(1).hand.holdings[1]
  expect clovers.stare == made and clovers.choice == some(:fold) and clovers.gain == gain
}

test "a feint at a still ear takes the best bet, and looks and pays like any other stare" {
  anns: List<(Card, Card)> = [(1, 2), (4, 9), (5, 5), (3, 9)]
  var ordinary = against_clover(:odd, anns, :ordinary)
  var feinted = against_clover(:odd, anns, :feint(each(0, 59)))
  expect feinted.sight(0) == ordinary.sight(0) and feinted.house_time() == ordinary.house_time()

  feinted.take_house_turn()
  expect feinted.sight(0).hand.holdings[1].stare
    == SeenStare { target: 0, bet: none, is_right: none }
  play_hand(edit feinted)
  expect feinted.sight(0).hand.holdings[1].stare
    == SeenStare { target: 0, bet: none, is_right: true }
  expect feinted.sight(1).hand.holdings[1].stare?.bet == some(:even)

  play_hand(edit ordinary)
  expect ordinary.sight(0).hand.holdings[1].stare is none
  expect feinted.sight(1).seats.map(seat => seat.chips)
    == [ordinary.sight(1).seats[0].chips - 2, ordinary.sight(1).seats[1].chips + 2]
}

test "a feint is made however unsure it is, and pays 3 if it's wrong" {
  // A still ear only rules out the pairs, and 50 of the other 90 draws have an odd total.
  var current = against_clover(:pair, [(7, 7), (2, 2), (2, 4), (1, 3)], :feint(0))
  play_hand(edit current)
  clovers = current.sight(1).hand.holdings[1]
  expect clovers.stare == SeenStare { target: 0, bet: :odd, is_right: false }
  expect clovers.winnings == 6 and clovers.gain == 6 - 3 - 3
}

test "a feint's bet is worked out from its own target's ear" {
  dealt = luck.stacked([(:pair, 6, 7), (:odd, 1, 2), (:odd, 5, 5)])
  sight = Game(game.players(["clover", "ann", "bo"]), dealt, Moment.epoch()).sight(0)
  for (pick, target, twitches) in [(0, 1, true), (1, 2, false)] {
    // In the first hand, any habit and cards that would make the ear do this are equally likely.
    possible = Habit.all.flat_map(habit => all_draws().filter(it => habit.fits(it) == twitches))
    made = stare(sight, :feint(Pick.of(pick) else never)) else never
    expect made.target == target
    expect Habit.all.all(bet => {
      possible.count(cards => bet.fits(cards)) <= possible.count(cards => made.bet.fits(cards))
    })
  }

  expect stare(sight, :feint(0))?.bet != stare(sight, :feint(1))?.bet
}

test "a feint is at each rival equally often, even before anything is known of them" {
  seats = each(2, 3, 4, 5, 6)
  players = game.players(["ann", "bo", "cy", "di", "ed", "flo"][..seats])
  current = Game(players, luck.shuffle(6, 1), Moment.epoch())
  for me in 0..seats {
    sight = current.sight(me)
    targets = List.filled_by(60, pick => stare(sight, :feint(pick))?.target)
    for seat in 0..seats {
      expect targets.count(it => it == seat) == if seat == me { 0 } else { 60 / (seats - 1) }
    }
  }
}

test "a stare from the regulars is a good clue to a twitch, and never a sure one" {
  set_time_limit(5m)
  players = game.players(["Ann"]) + [Player.of(:bramble), Player.of(:clover)]
  var stared = 0, stared_at_twitch = 0, late_matches = 0
  for _ in 0..200 {
    var current = Game(players, luck.shuffle(6, 20), Moment.epoch())
    for number in 1..=20 {
      play_hand(edit current)
      holdings = current.sight(1).hand.holdings
      is_stared_at = holdings.any((_, holding) => holding.stare?.target == 0)
      twitches = holdings[0].twitches == true
      if is_stared_at { stared += 1 }
      if is_stared_at and twitches { stared_at_twitch += 1 }
      if number >= 11 and is_stared_at == twitches { late_matches += 1 }
      current.get_ready(0)
    }
  }

  expect 70 * stared <= 100 * stared_at_twitch <= 90 * stared
  expect 85 * 2000 <= 100 * late_matches <= 95 * 2000
}
