// What the game's tests share, and the tests of whole games. Each part has its own tests beside it.
import bytes
import codec
import random
import ../../share/evidence
import ../../share/habits { Cards }
import ../state { rule_broken }
import ./luck { Whim, stacked }
import ./regulars { Regular }

pub fn players(names: [Str]) -> List<Player> { names.map(name => Player { id: name, name }) }

// In each of three hands, Ann's 7 and 7 set her ear off, and so do Bo's 4 and 9. Cy's don't.
pub fn sample() -> Game {
  luck = stacked([(:pair, 7, 7), (:odd, 4, 9), (:big_card, 1, 2)])
  Game(players(["ann", "bo", "cy"]), luck, Moment.epoch())
}

pub fn at_table(game: Game) -> List<Player> {
  game.seats.filter(seat => not seat.has_left).map(seat => seat.player) + game.newcomers
}

pub fn play_out(edit game: Game, choice: Choice = :stay) {
  while game.hand.seat_to_choose() is some(seat) { game.choose(seat, choice) }
}

pub fn next_hand(edit game: Game) {
  play_out(edit game)
  for seat in game.hand.seats.filter(seat => not game.seats[seat].has_left) { game.get_ready(seat) }
}

// ## Whole games of generated moves, legal or not

type SeatCount = Int where 2 <= it <= 6

// As in a real shuffle, there's a habit for each of six players, and for six more in each of the 12
// hands.
const habits_drawn = 6 + 6 * 12

fn drawn_luck(edit rng: random.Rng) -> Luck {
  var deals = List<List<Draw>>()
  for _ in 0..12 {
    deals.push(List.filled_by(6, _ => Draw {
      cards: Cards(1 + rng.below(10), 1 + rng.below(10)),
      shift: 1 + rng.below(11),
      whim: drawn_whim(edit rng),
    }))
  }

  Luck { habits: List.filled_by(habits_drawn, _ => Habit.all[rng.below(12)]), deals }
}

fn drawn_whim(edit rng: random.Rng) -> Whim {
  match rng.below(4) {
    0 => :hold_back
    1 => :feint(rng.below(60))
    else => :ordinary
  }
}

type Kind = stay | fold | stare | guess | cross_out | set_away | hurry | get_ready | come_or_go

data Step { seat: Int, kind: Kind, target: Size, habit: Habit }

// People come and go only if the table `is_busy`.
fn drawn_step(edit rng: random.Rng, game: Game, is_busy: Bool) -> Step {
  kinds = Kind.all.filter(kind => kind is not :come_or_go or (is_busy and rng.chance(0.3)))
  Step {
    seat: game.hand.seats[rng.below(game.hand.seats.size)],
    kind: kinds[rng.below(kinds.size)],
    target: rng.below(game.seats.size + 5),
    habit: Habit.all[rng.below(12)],
  }
}

// Who comes or goes in this step. It's never the host, who has the first seat.
fn visitor(game: Game, step: Step) -> Player {
  if 0 < step.target < game.seats.size { return game.seats[step.target].player }
  regular = Regular.all.get(Int(step.habit))
    else return Player { id: step.habit.name, name: step.habit.name }
  Player.of(regular)
}

fn come_or_go(edit game: Game, player: Player) {
  if at_table(game).has(player) { return game.leave(player.id) }
  if at_table(game).size < 6 { game.arrive(player) }
}

// Whose change it is. The host seats the regulars, and removes some of those who go.
fn mover(game: Game, step: Step) -> Text {
  if step.kind is not :come_or_go {
    return if game.house_time() is none { game.seats[step.seat].player.id } else { house_id }
  }

  player = visitor(game, step)
  is_removed = step.seat == 0 and at_table(game).has(player)
  if is_removed or player.regular is not none { "0" } else { player.id }
}

// Returns the message if the step is refused.
fn take_step(edit game: Game, step: Step, now: Moment) -> Text? {
  Step { seat, kind, target, habit } = step
  if game.house_time() is not none and kind is not :come_or_go {
    game.timed(now, current => current.take_house_turn())
    return none
  }

  is_person = game.seats[seat].player.regular is none and not game.seats[seat].has_left
  if not is_person and kind is not :come_or_go { return none }
  game.timed(now, current => match kind {
    :stay => current.choose(seat, :stay)
    :fold => current.choose(seat, :fold)
    :stare => current.stare(seat, Stare { target, bet: habit })
    :guess => current.guess(seat, habit)
    :cross_out => current.cross_out(seat, Mark { subject: target, habit }, true)
    :set_away => current.set_away(seat, target == 0)
    :hurry => current.hurry(seat, now)
    :get_ready => current.get_ready(seat)
    :come_or_go => come_or_go(edit current, visitor(current, step))
  }) catch refusal {
    return refusal.message
  }

  none
}

// The first is a person, since somebody has to ask for each hand.
fn drawn_players(edit rng: random.Rng, seats: SeatCount) -> List<Player> {
  List.filled_by(seats, seat => {
    if seat > 0 and rng.chance(0.3) { return Player.of(Regular.all[seat - 1]) }
    Player { id: "{seat}", name: "{seat}" }
  })
}

// What a seat gains in a finished hand, worked out from the rules as the page states them.
fn model_gain(hand: Hand, seat: Size) -> Int {
  my_spot = hand.seats.find(seat) else return 0
  spots = hand.holdings.size
  in_turn = List.filled_by(spots, i => (hand.opener + i) % spots)
  stayers = in_turn.filter(spot => hand.holdings[spot].choice == some(:stay))
  best = stayers.map(spot => hand.holdings[spot].cards.total()).max() else panic("nobody stayed")
  winners = stayers.filter(spot => hand.holdings[spot].cards.total() == best)
  var gain = if stayers.has(my_spot) { -3 } else { -1 }
  for chip in 0..spots + 2 * stayers.size {
    if winners[chip % winners.size] == my_spot { gain += 1 }
  }

  for spot, holding in hand.holdings {
    if holding.stare is some(stare) {
      target = hand.seats.find(stare.target) else panic("they weren't dealt in")
      won = if stare.bet.fits(hand.holdings[target].cards) { 2 } else { -3 }
      if spot == my_spot { gain += won }
      if target == my_spot { gain -= won }
    }

    from_each = match holding.guess {
      some(:right(_)) => 4
      some(:wrong(_)) => -1
      else => 0
    }

    gain += if spot == my_spot { from_each * (spots - 1) } else { -from_each }
  }

  gain
}

test "any game keeps the rules, ends, and pays what the model does" (
  seed: u32,
  seats: SeatCount,
  is_busy: Bool,
) {
  set_time_limit(2m)
  var rng = random.new(seed), now = Moment.epoch()
  players = drawn_players(edit rng, seats)
  var game = Game(players, drawn_luck(edit rng), now)
  var seated_at_deals = [players].list()
  while not game.is_over {
    (before, step) = (copy game, drawn_step(edit rng, game, is_busy))
    now += 10s
    if take_step(edit game, step, now) is not none { expect game == before }
    if game == before { continue }
    expect rule_broken(before, game, mover(before, step), now) is none
    if game.hand_number() == before.hand_number() { continue }
    seated_at_deals.push(at_table(before).filter(player => {
      step.kind is not :come_or_go or player != visitor(before, step)
    }))
  }

  hands = game.past + [game.hand]
  expect hands.size == 12 or (is_busy and at_table(game).size < 2)
  expect game.chips()
    == List.filled_by(game.seats.size, seat => 50 + hands.sum(it => model_gain(it, seat)))

  // Everyone has one seat, in the order that they were first dealt in, and sees just their hands.
  var order = List<Player>()
  for player in seated_at_deals.flat_map(seated => seated) {
    if not order.has(player) { order.push(player) }
  }

  expect game.players() == order
  for seat, player in order {
    theirs = List.filled_by(hands.size, i => i + 1).filter(n => seated_at_deals[n - 1].has(player))
    sight = game.sight(seat)
    expect sight.finished_hands().map(hand => hand.number) == theirs
    expect game.sight(0).seats[seat].hands == theirs.size
    is_placed = if hands.size == 12 { theirs.has(12) } else { at_table(game).has(player) }
    expect game.sight(0).seats[seat].has_place == is_placed
  }
}

test "whoever comes and goes, the notebook's evidence is all of the active habit" (
  seed: u32,
  seats: SeatCount,
) {
  set_time_limit(2m)
  var rng = random.new(seed), now = Moment.epoch()
  var game = Game(drawn_players(edit rng, seats), drawn_luck(edit rng), now)
  var first_hands = List.filled(habits_drawn, 1)  // with each seat's active habit
  while not game.is_over {
    var step = drawn_step(edit rng, game, is_busy: true)
    if step.kind is :guess and rng.chance(0.3) { step.habit = game.habits[step.seat] }
    (number, habits) = (game.hand_number(), copy game.habits)
    now += 10s
    _ = take_step(edit game, step, now)
    if game.hand_number() == number { continue }
    for seat, habit in habits {
      if game.habits[seat] != habit { first_hands[seat] = number + 1 }
    }

    for me in game.hand.seats {
      sight = game.sight(me)
      for rival in sight.rivals() {
        shared = game.past[first_hands[rival] - 1..].filter(it => it.has(me) and it.has(rival))
        held = shared.map(hand => hand.holdings[hand.spot_of(rival) else never].cards)
        for twitched in [true, false] {
          expect evidence.cards_by_ear(sight, rival, twitched)
            == held.filter(cards => game.habits[rival].fits(cards) == twitched)
        }
      }
    }
  }
}

// The ears that `rival` has stared at, as the game knows them, in the hands that `me` saw finished.
// Nobody may learn of their own ear from the count.
fn model_ears_stared_at(game: Game, me: Size, rival: Size) -> List<Bool> {
  (game.past + [game.hand]).filter(hand => hand.is_over() and hand.has(me)).filter_map(hand => {
    stare = try hand.holdings[try hand.seats.find(rival)].stare
    if stare.target == me { return none }
    hand.holdings[hand.seats.find(stare.target) else never].twitches
  })
}

test "whoever comes and goes, the notebook counts each stare at another's ear that you saw settled" (
  seed: u32,
  seats: SeatCount,
) {
  set_time_limit(2m)
  var rng = random.new(seed), now = Moment.epoch()
  var game = Game(drawn_players(edit rng, seats), drawn_luck(edit rng), now)
  while not game.is_over {
    var step = drawn_step(edit rng, game, is_busy: true)
    if step.kind is :guess and rng.chance(0.3) { step.habit = game.habits[step.seat] }
    now += 10s
    _ = take_step(edit game, step, now)
    me = game.hand.seats[rng.below(game.hand.seats.size)]
    sight = game.sight(me)
    for rival in sight.rivals() {
      ears = model_ears_stared_at(game, me, rival)
      for twitched in [true, false] {
        expect evidence.stares_by_ear(sight, rival, twitched) == ears.count(it => it == twitched)
      }
    }
  }
}

// Draws again each rival's whim in this hand, and the habit that `me` would get by naming theirs.
fn redraw_around(edit game: Game, me: Int, edit rng: random.Rng) {
  for spot, seat in copy game.hand.seats {
    if seat != me { game.hand.holdings[spot].whim = drawn_whim(edit rng) }
    if seat == me and not game.deals_left.is_empty() {
      game.deals_left[0][spot].shift = 1 + rng.below(11)
    }
  }
}

// The two games differ in one player's habits, from the first to the last, and in all their rivals'
// whims. That player may be in any seat, may be a regular, and may leave and come back.
test "nothing that a player sees or is refused depends on their habit, until they name it" (
  seed: u32,
  seats: SeatCount,
  other_habit: Habit,
  is_busy: Bool,
) {
  set_time_limit(2m)
  var rng = random.new(seed), now = Moment.epoch()
  (players, me) = (drawn_players(edit rng, seats), rng.below(seats))
  var luck = drawn_luck(edit rng)
  var first = Game(players, luck, now)

  // If the first habit is the same, it can be named in both games, and then they differ in the
  // next.
  if rng.chance(0.5) { luck.habits[me] = other_habit }
  var second = Game(players, luck, now)

  while not first.is_over {
    redraw_around(edit second, me, edit rng)
    expect first.sight(me) == second.sight(me)
    var step = drawn_step(edit rng, first, is_busy)
    if step.seat == me and rng.chance(0.5) { step.habit = first.habits[me] }
    now += 10s
    turn = first.house_turn()
    refusal = take_step(edit first, step, now)
    if turn is some(rival) and rival != me and step.kind is not :come_or_go {
      // A regular reacts to the ear, as they're meant to, so they make the same moves in both.
      spot = first.spot_of(rival)
      moves = Holding { ..first.hand.holdings[spot], whim: second.hand.holdings[spot].whim }
      second.timed(now, game => { game.hand.holdings[spot] = moves })
    } else {
      expect take_step(edit second, step, now) == refusal
    }

    // A guess that's right in just one game shows nothing while it's sealed, but mustn't be judged.
    guessed = first.guess_of(me)?.habit()
    if not first.is_over and (guessed == first.habits[me]) != (guessed == second.habits[me]) {
      expect first.sight(me) == second.sight(me)
      first.guess(me, none)
      second.guess(me, none)
    }
  }

  // The end tells them their last habit, and nothing more.
  var last = second.sight(me)
  last.seats[me].last_habit = first.habits[me]
  expect last == first.sight(me) and (is_busy or last.hand.number == 12)
}

// The same game, with all that's hidden from `me` in this hand drawn again, apart from their own
// whim. So is every whim of the hands before it, and every ear of those that they missed.
fn redrawn(game: Game, me: Int, edit rng: random.Rng) -> Game {
  var other = copy game
  other.deals_left = drawn_luck(edit rng).deals[..game.deals_left.size]
  for edit hand in other.past {
    was_missed = not hand.has(me)
    for edit holding in hand.holdings {
      holding.whim = drawn_whim(edit rng)
      if was_missed { holding.twitches = rng.chance(0.5) }
    }
  }

  for spot, edit holding in other.hand.holdings {
    seat = game.hand.seats[spot]
    if seat != me { holding.whim = drawn_whim(edit rng) }
    habit = Habit.all[rng.below(12)]
    cards = if seat == me { holding.cards } else { Cards(1 + rng.below(10), 1 + rng.below(10)) }
    if seat != me and habit.fits(cards) != holding.twitches { continue }
    other.habits[seat] = habit
    holding = Holding { ..holding, cards, twitches: habit.fits(cards) }
  }

  other
}

test "a regular's moves don't depend on anything that's hidden from their seat" (
  seed: u32,
  seats: SeatCount,
  is_busy: Bool,
) {
  set_time_limit(2m)
  var rng = random.new(seed), players = drawn_players(edit rng, seats), now = Moment.epoch()
  players[1] = Player.of(Regular.all[0])
  var game = Game(players, drawn_luck(edit rng), now)
  while not game.is_over {
    now += 10s
    seat = game.house_turn() else {
      _ = take_step(edit game, drawn_step(edit rng, game, is_busy), now)
      continue
    }

    spot = game.spot_of(seat)
    var other = redrawn(game, seat, edit rng), on_a_whim = copy game
    on_a_whim.hand.holdings[spot].whim = drawn_whim(edit rng)
    game.timed(now, current => current.take_house_turn())
    other.take_house_turn()
    (made, other_made) = (game.hand.holdings[spot], other.hand.holdings[spot])
    expect Holding { ..other_made, twitches: made.twitches } == made

    // Their own whim decides their stare, and nothing else.
    on_a_whim.take_house_turn()
    expect Holding { ..on_a_whim.hand.holdings[spot], whim: made.whim, stare: made.stare } == made
  }
}

// ## Games that earlier releases saved

fn opened(base64: Str) -> Game {
  saved = codec.from_base64(base64.replace("\n", "")) else never
  bytes.read_row<Game>(saved) else panic("it didn't open")
}

// The second of four hands, as it was saved before there were whims or names had to differ. A
// person named Thistle has 7 and 7 in every hand, and the regular has 4 and 9.
const game_without_whims = """
  hwoVRlXXnzK3Dbia62f8AGKiAkbHteEBgtAlIIQHBwGC0CUghAQJogJGx7XhAYLQJSCEBwcBgtAlIIQECWLA9SbA
  HjCiBCIUDB8esZnvAABgg98w2F2/oUdUaGlzdGxlR1RoaXN0bGXgAABgg98w2F2/oUdUaGlzdGxlT3JlZ3VsYXIt
  dGhpc3RsZcAzEgCCclI6sQGiBY4gV2jHeSXVteHg4AHggtAlIIQHB+DgAeCC0CUghAQJoQJyUjqxAKIFjiBXaMd5
  JdW14eDgAcAb2ILQJSCEBwfg4AHAG9iC0CUghAQJ
  """

test "a game that was saved before whims opens, and plays to its end as it would have" {
  var game = opened(game_without_whims)
  expect game.hand_number() == 2 and game.players().map(it => it.name) == ["Thistle", "Thistle"]
  for _ in 2..=4 {
    while game.hand.seat_to_choose() is some(seat) {
      if seat == 0 { game.choose(0, :stay) } else { game.take_house_turn() }
    }

    expect game.hand.holdings[1].stare == Stare { target: 0, bet: :even }
    game.get_ready(0)
  }

  expect game.is_over
}

// The second of five hands of `sample`, as it was saved before people could come and go. In the
// first, Ann named her habit, and Bo read Cy right and crossed out "Pair" for Cy. Bo has now stayed
// in.
const game_with_fixed_seats = """
  hwoVRlXXnzK3Dbia62f8AGOjAxUXRse14cBiMQGC0CUghAcHwDZPAYLQJSCEBAnAYjEBgtAlIIQBAqMDFRdGx7Xh
  wGIxAYLQJSCEBwfAYjEBgtAlIIQECcBiMQGC0CUghAECowMVF0bHteHAYjEBgtAlIIQHB8BiMQGC0CUghAQJwGIx
  AYLQJSCEAQJjwJ/XwB4wwBtgowQiFAwfHrGZ7wAAYIPfMNhdv6FDYW5uQ2FubuAAAKEChRJTd8D1JgKD3zDYXb+h
  QmJvQmJv4AAAYIPfMNhdv6FCY3lCY3ngAIJyUjqxAaMGFReOIFdox3kl1bXhwGIx4OAA4ILQJSCEBwfAYjHg4AHA
  G9iC0CUghAQJwGIx4OAA4ILQJSCEAQKhAnJSOrEAowYVF44gV2jHeSXVteHAYjHBBlXA9SbgAcAb2ILQJSCEBwfA
  YjHggrIAKLrAHjACAcAb2ILQJSCEBAnAYjHg4ADAG9iC0CUghAEC
  """

pub fn saved_with_fixed_seats() -> Game { opened(game_with_fixed_seats) }

test "a game that was saved when every seat was dealt in opens as it was, and plays to its end" {
  var game = saved_with_fixed_seats()
  bos = game.sight(1)
  expect game.chips() == [63, 42, 40] and bos.hand.order == [1, 2, 0] and bos.hand.turn == 2
  expect bos.past[0].holdings[1].stare == SeenStare { target: 2, bet: :odd, is_right: true }
  expect bos.crossed_out == [Mark { subject: 2, habit: :pair }]
  expect [true, false].map(it => evidence.stares_by_ear(game.sight(0), 1, twitched: it)) == [0, 1]
  for _ in 2..=5 { next_hand(edit game) }
  expect game.is_over and game.chips() == [88, 33, 29]
}

// Bo took all 12 hands from Ann and Cy, and was removed before the results. It ended, and was
// saved, when places still went to those who had a seat at the end.
const game_placed_by_seat = """
  iAoVRlVJf9efMrcNuJrrZ/wAYGBswPUmwPUmwPUmwPUmwPUmwPUmwPUmwPUmwPUmwPUmwPUmwPUmowUiFAwfhW0e
  sZnvAQAAYIPfMNhdv6FDYW5uQ2FubuAAAAFgg98w2F2/oUJib0Jib+ABAABgg98w2F2/oUJjeUJjeeABhAAAclI6
  sTK3AgKjBhUXjiBXaMd5JdW14cBiMeDgAMBYvYLQJSCEAQLAYjHg4ADAG9iC0CUghAECwGIx4OAAwFi9gtAlIIQB
  AkMAAQKrBAAAclI6sTK3AgCjBhUXjiBXaMd5JdW14cBiMeDgAMBYvYLQJSCEAQLAYjHg4ADAG9iC0CUghAECwGIx
  4OAAwFi9gtAlIIQBAkMAAQICAaMGFReOIFdox3kl1bXhwGIx4OAAwFi9gtAlIIQBAsBiMeDgAMAb2ILQJSCEAQLA
  YjHg4ADAWL2C0CUghAECQwABAgICowYVF44gV2jHeSXVteHAYjHg4ADAWL2C0CUghAECwGIx4OAAwBvYgtAlIIQB
  AsBiMeDgAMBYvYLQJSCEAQJDAAECAgCjBhUXjiBXaMd5JdW14cBiMeDgAMBYvYLQJSCEAQLAYjHg4ADAG9iC0CUg
  hAECwGIx4OAAwFi9gtAlIIQBAkMAAQICAaMGFReOIFdox3kl1bXhwGIx4OAAwFi9gtAlIIQBAsBiMeDgAMAb2ILQ
  JSCEAQLAYjHg4ADAWL2C0CUghAECQwABAgICowYVF44gV2jHeSXVteHAYjHg4ADAWL2C0CUghAECwGIx4OAAwBvY
  gtAlIIQBAsBiMeDgAMBYvYLQJSCEAQJDAAECAgCjBhUXjiBXaMd5JdW14cBiMeDgAMBYvYLQJSCEAQLAYjHg4ADA
  G9iC0CUghAECwGIx4OAAwFi9gtAlIIQBAkMAAQICAaMGFReOIFdox3kl1bXhwGIx4OAAwFi9gtAlIIQBAsBiMeDg
  AMAb2ILQJSCEAQLAYjHg4ADAWL2C0CUghAECQwABAgICowYVF44gV2jHeSXVteHAYjHg4ADAWL2C0CUghAECwGIx
  4OAAwBvYgtAlIIQBAsBiMeDgAMBYvYLQJSCEAQJDAAECAgCjBhUXjiBXaMd5JdW14cBiMeDgAMBYvYLQJSCEAQLA
  YjHg4ADAG9iC0CUghAECwGIx4OAAwFi9gtAlIIQBAkMAAQICAaMGFReOIFdox3kl1bXhwGIx4OAAwFi9gtAlIIQB
  AsBiMeDgAMAb2ILQJSCEAQLAYjHg4ADAWL2C0CUghAECQwABAg==
  """

test "a game that was over before the final hand settled the places keeps its results" {
  anns = opened(game_placed_by_seat).sight(0)
  expect anns.is_over and anns.length == 12
  expect anns.seats.map(seat => (seat.chips, seat.has_place))
    == [(38, true), (74, false), (38, true)]
}
