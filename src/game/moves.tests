test "a player chooses once, on their turn" {
  var game = sample()
  expect game.choose(1, :stay) fails e and e.message == "It isn't your turn."
  game.choose(0, :fold)
  expect game.choose(0, :stay) fails e and e.message == "It isn't your turn."
}

test "a game can end early, but not in the middle of a hand" {
  var game = sample()
  expect game.end_early() fails _
  play_out(edit game)
  game.end_early()
  expect game.is_over and game.length() == 1
}

// ## Stares

test "a right stare takes 2 chips and a wrong one pays 3, by the cards and not the habit" {
  var game = sample()
  game.stare(1, Stare { target: 0, bet: :even })
  game.stare(2, Stare { target: 1, bet: :pair })
  expect game.chips() == [49, 49, 49]
  play_out(edit game)
  expect game.chips() == [54, 52, 44]
}

test "a stare's target sees it, and later whether it was right, but never the bet" {
  var game = sample()
  game.stare(1, Stare { target: 0, bet: :pair })
  expect game.sight(1).hand.holdings[1].stare == SeenStare { target: 0, bet: :pair, is_right: none }
  play_out(edit game)
  expect game.sight(0).hand.holdings[1].stare == SeenStare { target: 0, bet: none, is_right: true }
}

test "a player gets one stare, at a rival, while the cards are face down" {
  var game = sample()
  expect game.stare(0, Stare { target: each(0, 3), bet: :odd }) fails e
    and e.message == "You can only stare at a rival."
  game.choose(0, :fold)
  game.stare(0, Stare { target: 2, bet: :odd })
  expect game.stare(0, Stare { target: 1, bet: :odd }) fails e and e.message.contains("one stare")
  play_out(edit game)
  expect game.stare(1, Stare { target: 0, bet: :pair }) fails e and e.message.contains("too late")
}
