test "an ear twitches when its habit fits the cards" {
  expect sample().hand.holdings.map(holding => holding.twitches) == [true, true, false]
}

test "the next hand is dealt when everyone is ready, and the next seat opens it" {
  var game = sample()
  expect game.get_ready(0) fails e and e.message == "This hand has to be played out first."
  play_out(edit game)
  for seat in [0, 1, 1] { game.get_ready(seat) }
  expect game.hand_number() == 1
  game.get_ready(2)
  expect game.hand_number() == 2 and game.hand.turn() == 1
  expect game.chips() == [55, 46, 46]  // Each has paid the new ante.
  expect game.check_is_at(1) fails e and e.message == "The next hand has been dealt."
}

test "the game ends after its last hand" {
  var game = sample()
  for _ in 0..3 { next_hand(edit game) }
  expect game.is_over and game.hand_number() == 3 and game.chips() == [68, 41, 41]
  expect game.check_is_at(3) fails e and e.message == "That game is over."
}

// ## Naming a habit

test "a named habit is replaced from the next deal, and not before" {
  var game = sample()
  game.guess(0, :pair)
  play_out(edit game)
  expect game.sight(1).hand.holdings[0].twitches == true and game.chips() == [56, 47, 47]

  next_hand(edit game)
  expect game.habits == [:neighbors, :odd, :big_card]
  bos = game.sight(1)
  expect bos.past[0].holdings[0].twitches == true and bos.hand.holdings[0].twitches == false
  expect bos.past[0].holdings[0].guess == some(:right(:pair))
  expect game.chips() == [63, 42, 42]  // She has 4 from each, and all have paid the new ante.
}

test "a wrong guess costs a chip to each rival, who don't see what it was" {
  var game = sample()
  game.guess(0, :even)  // This fits her cards, but isn't her habit.
  next_hand(edit game)
  expect game.habits[0] == :pair and game.chips() == [53, 47, 47]
  expect game.sight(0).past[0].holdings[0].guess == some(:wrong(:even))
  expect game.sight(1).past[0].holdings[0].guess == some(:wrong(none))
}

test "only the last guess in a hand counts, and rivals see no sign of a sealed one" {
  var game = sample()
  game.guess(0, :pair)
  expect game.sight(1) == sample().sight(1)
  game.guess(0, none)
  next_hand(edit game)
  expect game.habits[0] == :pair and game.chips() == [55, 46, 46]
}

test "a guess in the last hand is judged as the game ends" {
  var game = sample()
  play_out(edit game)
  game.guess(1, :odd)
  game.end_early()
  expect game.chips() == [52, 55, 43] and game.sight(0).seats[1].last_habit == some(:odd)
}
