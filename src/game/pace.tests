import ./luck { stacked }

test "a rival can hurry someone after a minute, which only a turn starts again" {
  var game = sample()
  start = Moment.epoch()
  game.timed(start + 30s, current => current.choose(0, :stay))
  game.timed(start + 80s, current => current.guess(1, :pair))
  expect not game.may_hurry(0, start + 89s)
  expect game.may_hurry(0, start + 90s) and not game.may_hurry(1, start + 90s)
  game.hurry(0, start + 90s)
  expect game.hand.holdings[1].choice == some(:fold) and game.seats[1].is_away
}

test "the next hand doesn't wait for someone who sits out, but isn't dealt to an empty table" {
  var game = sample()
  play_out(edit game)
  for seat in 0..3 { game.set_away(seat, true) }
  expect game.hand_number() == 1
  for seat in 0..2 { game.set_away(seat, false) }
  game.get_ready(0)
  game.set_away(1, true)
  expect game.hand_number() == 2
}

test "on a regular's turn they stare, guess and choose" {
  luck = stacked([(:pair, 7, 7), (:odd, 4, 9)], hands: 4)
  var game = Game(players(["ann"]) + [Player.of(:thistle)], luck, Moment.epoch())
  for _ in 0..4 {
    game.stare(0, Stare { target: 1, bet: :odd })
    while game.hand.seat_to_choose() is some(seat) {
      if seat == 0 { game.choose(0, :stay) } else { game.take_house_turn() }
    }

    game.get_ready(0)
  }

  // Thistle's 4 and 9 fit three habits, of which a wide gap is the first. Ann's 7 and 7 fit four,
  // and most of the hands that those allow have an even total.
  thistles = game.hand.holdings[1]
  expect thistles.guess == some(:wrong(:wide_gap))
  expect thistles.stare == Stare { target: 0, bet: :even }
}
