import bytes
import codec
import ../../share/evidence
import ../../share/habits { Cards }
import ./luck { stacked }

pub fn players(names: [Str]) -> List<Player> { names.map(name => Player { id: name, name }) }

// In each of three hands, Ann's 7 and 7 set her ear off, and so do Bo's 4 and 9. Cy's don't.
pub fn sample() -> Game {
  luck = stacked([(:pair, 7, 7), (:odd, 4, 9), (:big_card, 1, 2)])
  Game(players(["ann", "bo", "cy"]), luck, Moment.epoch())
}

pub fn at_table(game: Game) -> List<Player> {
  game.seats.filter(seat => not seat.has_left).map(seat => seat.player) + game.newcomers
}

pub fn play_out(edit game: Game, choice: Choice = :stay) {
  while game.hand.seat_to_choose() is some(seat) { game.choose(seat, choice) }
}

pub fn next_hand(edit game: Game) {
  play_out(edit game)
  for seat in game.hand.seats.filter(seat => not game.seats[seat].has_left) { game.get_ready(seat) }
}

test "an ear twitches when its habit fits the cards" {
  expect sample().hand.holdings.map(holding => holding.twitches) == [true, true, false]
}

test "a player chooses once, on their turn" {
  var game = sample()
  expect game.choose(1, :stay) fails e and e.message == "It isn't your turn."
  game.choose(0, :fold)
  expect game.choose(0, :stay) fails e and e.message == "It isn't your turn."
}

test "the next hand is dealt when everyone is ready, and the next seat opens it" {
  var game = sample()
  expect game.get_ready(0) fails e and e.message == "This hand has to be played out first."
  play_out(edit game)
  for seat in [0, 1, 1] { game.get_ready(seat) }
  expect game.hand_number() == 1
  game.get_ready(2)
  expect game.hand_number() == 2 and game.hand.turn() == 1
  expect game.chips() == [55, 46, 46]  // Each has paid the new ante.
  expect game.check_is_at(1) fails e and e.message == "The next hand has been dealt."
}

test "the game ends after its last hand" {
  var game = sample()
  for _ in 0..3 { next_hand(edit game) }
  expect game.is_over and game.hand_number() == 3 and game.chips() == [68, 41, 41]
  expect game.check_is_at(3) fails e and e.message == "That game is over."
}

test "a game can end early, but not in the middle of a hand" {
  var game = sample()
  expect game.end_early() fails _
  play_out(edit game)
  game.end_early()
  expect game.is_over and game.length() == 1
}

// ## What each player sees

test "a player sees their own cards and their rivals' ears" {
  holdings = sample().sight(1).hand.holdings.values()
  expect holdings.map(holding => holding.cards) == [none, some(Cards(4, 9)), none]
  expect holdings.map(holding => holding.twitches) == [some(true), none, some(false)]
}

test "every card is shown after the hand, but still not a player's own ear" {
  var game = sample()
  play_out(edit game, :fold)
  expect game.sight(0).hand.holdings.all((_, holding) => holding.cards is not none)
  for _ in 0..3 { next_hand(edit game) }
  last = game.sight(0)
  expect (last.past + [last.hand]).all(hand => hand.holdings[0].twitches is none)
}

test "the habits are shown only once the game is over" {
  var game = sample()
  play_out(edit game)
  expect game.sight(0).seats.all(seat => seat.last_habit is none)
  game.end_early()
  expect game.sight(0).seats.filter_map(seat => seat.last_habit) == [:pair, :odd, :big_card]
}

// ## Stares

test "a right stare takes 2 chips and a wrong one pays 3, by the cards and not the habit" {
  var game = sample()
  game.stare(1, Stare { target: 0, bet: :even })
  game.stare(2, Stare { target: 1, bet: :pair })
  expect game.chips() == [49, 49, 49]
  play_out(edit game)
  expect game.chips() == [54, 52, 44]
}

test "a stare's target sees it, and later whether it was right, but never the bet" {
  var game = sample()
  game.stare(1, Stare { target: 0, bet: :pair })
  expect game.sight(1).hand.holdings[1].stare == SeenStare { target: 0, bet: :pair, is_right: none }
  play_out(edit game)
  expect game.sight(0).hand.holdings[1].stare == SeenStare { target: 0, bet: none, is_right: true }
}

test "a player gets one stare, at a rival, while the cards are face down" {
  var game = sample()
  expect game.stare(0, Stare { target: each(0, 3), bet: :odd }) fails e
    and e.message == "You can only stare at a rival."
  game.choose(0, :fold)
  game.stare(0, Stare { target: 2, bet: :odd })
  expect game.stare(0, Stare { target: 1, bet: :odd }) fails e and e.message.contains("one stare")
  play_out(edit game)
  expect game.stare(1, Stare { target: 0, bet: :pair }) fails e and e.message.contains("too late")
}

// ## Naming a habit

test "a named habit is replaced from the next deal, and not before" {
  var game = sample()
  game.guess(0, :pair)
  play_out(edit game)
  expect game.sight(1).hand.holdings[0].twitches == true and game.chips() == [56, 47, 47]

  next_hand(edit game)
  expect game.habits == [:neighbors, :odd, :big_card]
  bos = game.sight(1)
  expect bos.past[0].holdings[0].twitches == true and bos.hand.holdings[0].twitches == false
  expect bos.past[0].holdings[0].guess == some(:right(:pair))
  expect game.chips() == [63, 42, 42]  // She has 4 from each, and all have paid the new ante.
}

test "a wrong guess costs a chip to each rival, who don't see what it was" {
  var game = sample()
  game.guess(0, :even)  // This fits her cards, but isn't her habit.
  next_hand(edit game)
  expect game.habits[0] == :pair and game.chips() == [53, 47, 47]
  expect game.sight(0).past[0].holdings[0].guess == some(:wrong(:even))
  expect game.sight(1).past[0].holdings[0].guess == some(:wrong(none))
}

test "only the last guess in a hand counts, and rivals see no sign of a sealed one" {
  var game = sample()
  game.guess(0, :pair)
  expect game.sight(1) == sample().sight(1)
  game.guess(0, none)
  next_hand(edit game)
  expect game.habits[0] == :pair and game.chips() == [55, 46, 46]
}

test "a guess in the last hand is judged as the game ends" {
  var game = sample()
  play_out(edit game)
  game.guess(1, :odd)
  game.end_early()
  expect game.chips() == [52, 55, 43] and game.sight(0).seats[1].last_habit == some(:odd)
}

// ## Notebooks

test "the evidence and the notes about a habit go when it's replaced, and the rest stay" {
  var game = sample()
  for subject in 0..2 { game.cross_out(2, Mark { subject, habit: :even }, true) }
  next_hand(edit game)
  expect evidence.cards_by_ear(game.sight(2), 0, twitched: true) == [Cards(7, 7)]
  expect game.sight(1).crossed_out.is_empty()

  game.guess(0, :pair)
  next_hand(edit game)
  play_out(edit game)
  cys = game.sight(2)
  expect evidence.cards_by_ear(cys, 0, twitched: true).is_empty()
  expect evidence.cards_by_ear(cys, 0, twitched: false) == [Cards(7, 7)]
  expect evidence.cards_by_ear(cys, 1, twitched: true).size == 3
  expect cys.crossed_out == [Mark { subject: 1, habit: :even }]
}

test "a player's own hands are sorted by how the table stared at them" {
  var game = sample()
  game.stare(1, Stare { target: 0, bet: :odd })
  game.stare(2, Stare { target: 0, bet: :pair })
  game.guess(0, :even)
  next_hand(edit game)
  game.stare(1, Stare { target: 2, bet: :pair })
  next_hand(edit game)
  counts = evidence.Reaction.all.map(it => evidence.own_cards_by_reaction(game.sight(0), it).size)
  expect counts == [1, 0, 1]
  expect evidence.own_cards_by_reaction(game.sight(2), :misread) == [Cards(1, 2)]
  expect evidence.wrong_guesses(game.sight(0)) == [:even]
}

// ## Pace

test "a rival can hurry someone after a minute, which only a turn starts again" {
  var game = sample()
  start = Moment.epoch()
  game.timed(start + 30s, current => current.choose(0, :stay))
  game.timed(start + 80s, current => current.guess(1, :pair))
  expect not game.may_hurry(0, start + 89s)
  expect game.may_hurry(0, start + 90s) and not game.may_hurry(1, start + 90s)
  game.hurry(0, start + 90s)
  expect game.hand.holdings[1].choice == some(:fold) and game.seats[1].is_away
}

test "the next hand doesn't wait for someone who sits out, but isn't dealt to an empty table" {
  var game = sample()
  play_out(edit game)
  for seat in 0..3 { game.set_away(seat, true) }
  expect game.hand_number() == 1
  for seat in 0..2 { game.set_away(seat, false) }
  game.get_ready(0)
  game.set_away(1, true)
  expect game.hand_number() == 2
}

// ## Cheats, which state.tests tries to save

pub type Cheat = still_an_ear | swap_cards | take_back_a_fold | swap_habit_early | fold_everyone

// This starts from `sample`, in which Ann has folded and guessed her habit.
pub fn cheat(edit game: Game, how: Cheat) {
  match how {
    :still_an_ear => game.hand.holdings[0].twitches = false
    :swap_cards => game.hand.holdings[0].cards = Cards(10, 10)
    :take_back_a_fold => game.hand.holdings[0].choice = :stay
    :swap_habit_early => game.habits[0] = :even
    :fold_everyone => for edit holding in game.hand.holdings { holding.choice = :fold }
  }
}

test "on a regular's turn they stare, guess and choose" {
  luck = stacked([(:pair, 7, 7), (:odd, 4, 9)], hands: 4)
  var game = Game(players(["ann"]) + [Player.of(:thistle)], luck, Moment.epoch())
  for _ in 0..4 {
    game.stare(0, Stare { target: 1, bet: :odd })
    while game.hand.seat_to_choose() is some(seat) {
      if seat == 0 { game.choose(0, :stay) } else { game.take_house_turn() }
    }

    game.get_ready(0)
  }

  // Thistle's 4 and 9 fit three habits, of which a wide gap is the first. Ann's 7 and 7 fit four,
  // and most of the hands that those allow have an even total.
  thistles = game.hand.holdings[1]
  expect thistles.guess == some(:wrong(:wide_gap))
  expect thistles.stare == Stare { target: 0, bet: :even }
}

// ## Saved games

// The second of four hands, as it was saved before there were whims or names had to differ. A
// person named Thistle has 7 and 7 in every hand, and the regular has 4 and 9.
const old_game = """
  hwoVRlXXnzK3Dbia62f8AGKiAkbHteEBgtAlIIQHBwGC0CUghAQJogJGx7XhAYLQJSCEBwcBgtAlIIQECWLA9SbA
  HjCiBCIUDB8esZnvAABgg98w2F2/oUdUaGlzdGxlR1RoaXN0bGXgAABgg98w2F2/oUdUaGlzdGxlT3JlZ3VsYXIt
  dGhpc3RsZcAzEgCCclI6sQGiBY4gV2jHeSXVteHg4AHggtAlIIQHB+DgAeCC0CUghAQJoQJyUjqxAKIFjiBXaMd5
  JdW14eDgAcAb2ILQJSCEBwfg4AHAG9iC0CUghAQJ
  """

test "a game that an earlier release saved opens, and plays to its end as it would have" {
  saved = codec.from_base64(old_game.replace("\n", "")) else never
  var game = bytes.read_row<Game>(saved) else panic("it didn't open")
  expect game.hand_number() == 2 and game.players().map(it => it.name) == ["Thistle", "Thistle"]
  for _ in 2..=4 {
    while game.hand.seat_to_choose() is some(seat) {
      if seat == 0 { game.choose(0, :stay) } else { game.take_house_turn() }
    }

    expect game.hand.holdings[1].stare == Stare { target: 0, bet: :even }
    game.get_ready(0)
  }

  expect game.is_over
}

// The second of five hands of `sample`, as it was saved before people could come and go. In the
// first, Ann named her habit, and Bo read Cy right and crossed out "Pair" for Cy. Bo has now stayed
// in.
const game_with_fixed_seats = """
  hwoVRlXXnzK3Dbia62f8AGOjAxUXRse14cBiMQGC0CUghAcHwDZPAYLQJSCEBAnAYjEBgtAlIIQBAqMDFRdGx7Xh
  wGIxAYLQJSCEBwfAYjEBgtAlIIQECcBiMQGC0CUghAECowMVF0bHteHAYjEBgtAlIIQHB8BiMQGC0CUghAQJwGIx
  AYLQJSCEAQJjwJ/XwB4wwBtgowQiFAwfHrGZ7wAAYIPfMNhdv6FDYW5uQ2FubuAAAKEChRJTd8D1JgKD3zDYXb+h
  QmJvQmJv4AAAYIPfMNhdv6FCY3lCY3ngAIJyUjqxAaMGFReOIFdox3kl1bXhwGIx4OAA4ILQJSCEBwfAYjHg4AHA
  G9iC0CUghAQJwGIx4OAA4ILQJSCEAQKhAnJSOrEAowYVF44gV2jHeSXVteHAYjHBBlXA9SbgAcAb2ILQJSCEBwfA
  YjHggrIAKLrAHjACAcAb2ILQJSCEBAnAYjHg4ADAG9iC0CUghAEC
  """

pub fn saved_with_fixed_seats() -> Game {
  saved = codec.from_base64(game_with_fixed_seats.replace("\n", "")) else never
  bytes.read_row<Game>(saved) else panic("it didn't open")
}

test "a game that was saved when every seat was dealt in opens as it was, and plays to its end" {
  var game = saved_with_fixed_seats()
  bos = game.sight(1)
  expect game.chips() == [63, 42, 40] and bos.hand.order == [1, 2, 0] and bos.hand.turn == 2
  expect bos.past[0].holdings[1].stare == SeenStare { target: 2, bet: :odd, is_right: true }
  expect bos.crossed_out == [Mark { subject: 2, habit: :pair }]
  expect [true, false].map(it => evidence.stares_by_ear(game.sight(0), 1, twitched: it)) == [0, 1]
  for _ in 2..=5 { next_hand(edit game) }
  expect game.is_over and game.chips() == [88, 33, 29]
}

// Bo took all 12 hands from Ann and Cy, and was removed before the results. It ended, and was
// saved, when places still went to those who had a seat at the end.
const game_placed_by_seat = """
  iAoVRlVJf9efMrcNuJrrZ/wAYGBswPUmwPUmwPUmwPUmwPUmwPUmwPUmwPUmwPUmwPUmwPUmwPUmowUiFAwfhW0e
  sZnvAQAAYIPfMNhdv6FDYW5uQ2FubuAAAAFgg98w2F2/oUJib0Jib+ABAABgg98w2F2/oUJjeUJjeeABhAAAclI6
  sTK3AgKjBhUXjiBXaMd5JdW14cBiMeDgAMBYvYLQJSCEAQLAYjHg4ADAG9iC0CUghAECwGIx4OAAwFi9gtAlIIQB
  AkMAAQKrBAAAclI6sTK3AgCjBhUXjiBXaMd5JdW14cBiMeDgAMBYvYLQJSCEAQLAYjHg4ADAG9iC0CUghAECwGIx
  4OAAwFi9gtAlIIQBAkMAAQICAaMGFReOIFdox3kl1bXhwGIx4OAAwFi9gtAlIIQBAsBiMeDgAMAb2ILQJSCEAQLA
  YjHg4ADAWL2C0CUghAECQwABAgICowYVF44gV2jHeSXVteHAYjHg4ADAWL2C0CUghAECwGIx4OAAwBvYgtAlIIQB
  AsBiMeDgAMBYvYLQJSCEAQJDAAECAgCjBhUXjiBXaMd5JdW14cBiMeDgAMBYvYLQJSCEAQLAYjHg4ADAG9iC0CUg
  hAECwGIx4OAAwFi9gtAlIIQBAkMAAQICAaMGFReOIFdox3kl1bXhwGIx4OAAwFi9gtAlIIQBAsBiMeDgAMAb2ILQ
  JSCEAQLAYjHg4ADAWL2C0CUghAECQwABAgICowYVF44gV2jHeSXVteHAYjHg4ADAWL2C0CUghAECwGIx4OAAwBvY
  gtAlIIQBAsBiMeDgAMBYvYLQJSCEAQJDAAECAgCjBhUXjiBXaMd5JdW14cBiMeDgAMBYvYLQJSCEAQLAYjHg4ADA
  G9iC0CUghAECwGIx4OAAwFi9gtAlIIQBAkMAAQICAaMGFReOIFdox3kl1bXhwGIx4OAAwFi9gtAlIIQBAsBiMeDg
  AMAb2ILQJSCEAQLAYjHg4ADAWL2C0CUghAECQwABAgICowYVF44gV2jHeSXVteHAYjHg4ADAWL2C0CUghAECwGIx
  4OAAwBvYgtAlIIQBAsBiMeDgAMBYvYLQJSCEAQJDAAECAgCjBhUXjiBXaMd5JdW14cBiMeDgAMBYvYLQJSCEAQLA
  YjHg4ADAG9iC0CUghAECwGIx4OAAwFi9gtAlIIQBAkMAAQICAaMGFReOIFdox3kl1bXhwGIx4OAAwFi9gtAlIIQB
  AsBiMeDgAMAb2ILQJSCEAQLAYjHg4ADAWL2C0CUghAECQwABAg==
  """

test "a game that was over before the final hand settled the places keeps its results" {
  saved = codec.from_base64(game_placed_by_seat.replace("\n", "")) else never
  anns = (bytes.read_row<Game>(saved) else panic("it didn't open")).sight(0)
  expect anns.is_over and anns.length == 12
  expect anns.seats.map(seat => (seat.chips, seat.has_place))
    == [(38, true), (74, false), (38, true)]
}
