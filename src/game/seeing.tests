import ../../share/evidence
import ../../share/habits { Cards }

test "a player sees their own cards and their rivals' ears" {
  holdings = sample().sight(1).hand.holdings.values()
  expect holdings.map(holding => holding.cards) == [none, some(Cards(4, 9)), none]
  expect holdings.map(holding => holding.twitches) == [some(true), none, some(false)]
}

test "every card is shown after the hand, but still not a player's own ear" {
  var game = sample()
  play_out(edit game, :fold)
  expect game.sight(0).hand.holdings.all((_, holding) => holding.cards is not none)
  for _ in 0..3 { next_hand(edit game) }
  last = game.sight(0)
  expect (last.past + [last.hand]).all(hand => hand.holdings[0].twitches is none)
}

test "the habits are shown only once the game is over" {
  var game = sample()
  play_out(edit game)
  expect game.sight(0).seats.all(seat => seat.last_habit is none)
  game.end_early()
  expect game.sight(0).seats.filter_map(seat => seat.last_habit) == [:pair, :odd, :big_card]
}

// ## Notebooks

test "the evidence and the notes about a habit go when it's replaced, and the rest stay" {
  var game = sample()
  for subject in 0..2 { game.cross_out(2, Mark { subject, habit: :even }, true) }
  next_hand(edit game)
  expect evidence.cards_by_ear(game.sight(2), 0, twitched: true) == [Cards(7, 7)]
  expect game.sight(1).crossed_out.is_empty()

  game.guess(0, :pair)
  next_hand(edit game)
  play_out(edit game)
  cys = game.sight(2)
  expect evidence.cards_by_ear(cys, 0, twitched: true).is_empty()
  expect evidence.cards_by_ear(cys, 0, twitched: false) == [Cards(7, 7)]
  expect evidence.cards_by_ear(cys, 1, twitched: true).size == 3
  expect cys.crossed_out == [Mark { subject: 1, habit: :even }]
}

test "a player's own hands are sorted by how the table stared at them" {
  var game = sample()
  game.stare(1, Stare { target: 0, bet: :odd })
  game.stare(2, Stare { target: 0, bet: :pair })
  game.guess(0, :even)
  next_hand(edit game)
  game.stare(1, Stare { target: 2, bet: :pair })
  next_hand(edit game)
  counts = evidence.Reaction.all.map(it => evidence.own_cards_by_reaction(game.sight(0), it).size)
  expect counts == [1, 0, 1]
  expect evidence.own_cards_by_reaction(game.sight(2), :misread) == [Cards(1, 2)]
  expect evidence.wrong_guesses(game.sight(0)) == [:even]
}
