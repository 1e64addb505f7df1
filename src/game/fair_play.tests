// Whole games of generated moves, legal or not, beside a plain model of the chips. After those come
// changes that no move can make, which `State.rules` has to refuse.
import random
import ../../share/evidence
import ../../share/habits { Cards }
import ../state { rule_broken }
import ./luck { Whim }
import ./regulars { Regular }

type SeatCount = Int where 2 <= it <= 6

fn drawn_luck(edit rng: random.Rng) -> Luck {
  var deals = List<List<Draw>>()
  for _ in 0..12 {
    deals.push(List.filled_by(6, _ => Draw {
      cards: Cards(1 + rng.below(10), 1 + rng.below(10)),
      shift: 1 + rng.below(11),
      whim: drawn_whim(edit rng),
    }))
  }

  Luck { habits: List.filled_by(78, _ => Habit.all[rng.below(12)]), deals }
}

fn drawn_whim(edit rng: random.Rng) -> Whim {
  match rng.below(4) {
    0 => :hold_back
    1 => :feint(rng.below(60))
    else => :ordinary
  }
}

type Kind = stay | fold | stare | guess | cross_out | set_away | hurry | get_ready | come_or_go

data Step { seat: Int, kind: Kind, target: Size, habit: Habit }

// People come and go only if the table `is_busy`.
fn drawn_step(edit rng: random.Rng, game: Game, is_busy: Bool) -> Step {
  kinds = Kind.all.filter(kind => kind is not :come_or_go or (is_busy and rng.chance(0.3)))
  Step {
    seat: game.hand.seats[rng.below(game.hand.seats.size)],
    kind: kinds[rng.below(kinds.size)],
    target: rng.below(game.seats.size + 5),
    habit: Habit.all[rng.below(12)],
  }
}

// Who comes or goes in this step. It's never the host, who has the first seat.
fn visitor(game: Game, step: Step) -> Player {
  if 0 < step.target < game.seats.size { return game.seats[step.target].player }
  regular = Regular.all.get(Int(step.habit))
    else return Player { id: step.habit.name, name: step.habit.name }
  Player.of(regular)
}

fn come_or_go(edit game: Game, player: Player) {
  if at_table(game).has(player) { return game.leave(player.id) }
  if at_table(game).size < 6 { game.arrive(player) }
}

// Whose change it is. The host seats the regulars, and removes some of those who go.
fn mover(game: Game, step: Step) -> Text {
  if step.kind is not :come_or_go {
    return if game.house_time() is none { game.seats[step.seat].player.id } else { house_id }
  }

  player = visitor(game, step)
  is_removed = step.seat == 0 and at_table(game).has(player)
  if is_removed or player.regular is not none { "0" } else { player.id }
}

// Returns the message if the step is refused.
fn take_step(edit game: Game, step: Step, now: Moment) -> Text? {
  Step { seat, kind, target, habit } = step
  if game.house_time() is not none and kind is not :come_or_go {
    game.timed(now, current => current.take_house_turn())
    return none
  }

  is_person = game.seats[seat].player.regular is none and not game.seats[seat].has_left
  if not is_person and kind is not :come_or_go { return none }
  game.timed(now, current => match kind {
    :stay => current.choose(seat, :stay)
    :fold => current.choose(seat, :fold)
    :stare => current.stare(seat, Stare { target, bet: habit })
    :guess => current.guess(seat, habit)
    :cross_out => current.cross_out(seat, Mark { subject: target, habit }, true)
    :set_away => current.set_away(seat, target == 0)
    :hurry => current.hurry(seat, now)
    :get_ready => current.get_ready(seat)
    :come_or_go => come_or_go(edit current, visitor(current, step))
  }) catch refusal {
    return refusal.message
  }

  none
}

// The first is a person, since somebody has to ask for each hand.
fn drawn_players(edit rng: random.Rng, seats: SeatCount) -> List<Player> {
  List.filled_by(seats, seat => {
    if seat > 0 and rng.chance(0.3) { return Player.of(Regular.all[seat - 1]) }
    Player { id: "{seat}", name: "{seat}" }
  })
}

// What a seat gains in a finished hand, worked out from the rules as the page states them.
fn model_gain(hand: Hand, my_seat: Size) -> Int {
  me = hand.seats.find(my_seat) else return 0
  seats = hand.holdings.size
  in_turn = List.filled_by(seats, i => (hand.opener + i) % seats)
  stayers = in_turn.filter(seat => hand.holdings[seat].choice == some(:stay))
  best = stayers.map(seat => hand.holdings[seat].cards.total()).max() else panic("nobody stayed")
  winners = stayers.filter(seat => hand.holdings[seat].cards.total() == best)
  var gain = if stayers.has(me) { -3 } else { -1 }
  for chip in 0..seats + 2 * stayers.size {
    if winners[chip % winners.size] == me { gain += 1 }
  }

  for seat, holding in hand.holdings {
    if holding.stare is some(stare) {
      target = hand.seats.find(stare.target) else panic("they weren't dealt in")
      won = if stare.bet.fits(hand.holdings[target].cards) { 2 } else { -3 }
      if seat == me { gain += won }
      if target == me { gain -= won }
    }

    from_each = match holding.guess {
      some(:right(_)) => 4
      some(:wrong(_)) => -1
      else => 0
    }

    gain += if seat == me { from_each * (seats - 1) } else { -from_each }
  }

  gain
}

test "any game keeps the rules, ends, and pays what the model does" (
  seed: u32,
  seats: SeatCount,
  is_busy: Bool,
) {
  set_time_limit(2m)
  var rng = random.new(seed), now = Moment.epoch()
  players = drawn_players(edit rng, seats)
  var game = Game(players, drawn_luck(edit rng), now)
  var seated_at_deals = [players].list()
  while not game.is_over {
    (before, step) = (copy game, drawn_step(edit rng, game, is_busy))
    now += 10s
    if take_step(edit game, step, now) is not none { expect game == before }
    if game == before { continue }
    expect rule_broken(before, game, mover(before, step), now) is none
    if game.hand_number() == before.hand_number() { continue }
    seated_at_deals.push(at_table(before).filter(player => {
      step.kind is not :come_or_go or player != visitor(before, step)
    }))
  }

  hands = game.past + [game.hand]
  expect hands.size == 12 or (is_busy and at_table(game).size < 2)
  expect game.chips()
    == List.filled_by(game.seats.size, seat => 50 + hands.sum(it => model_gain(it, seat)))

  // Everyone has one seat, in the order that they were first dealt in, and sees just their hands.
  var order = List<Player>()
  for player in seated_at_deals.flat_map(seated => seated) {
    if not order.has(player) { order.push(player) }
  }

  expect game.players() == order
  for seat, player in order {
    theirs = List.filled_by(hands.size, i => i + 1).filter(n => seated_at_deals[n - 1].has(player))
    sight = game.sight(seat)
    expect sight.finished_hands().map(hand => hand.number) == theirs
    expect game.sight(0).seats[seat].hands == theirs.size
    is_placed = if hands.size == 12 { theirs.has(12) } else { at_table(game).has(player) }
    expect game.sight(0).seats[seat].has_place == is_placed
  }
}

test "whoever comes and goes, the notebook's evidence is all of the active habit" (
  seed: u32,
  seats: SeatCount,
) {
  set_time_limit(2m)
  var rng = random.new(seed), now = Moment.epoch()
  var game = Game(drawn_players(edit rng, seats), drawn_luck(edit rng), now)
  var first_hands = List.filled(78, 1)  // with each seat's active habit
  while not game.is_over {
    var step = drawn_step(edit rng, game, is_busy: true)
    if step.kind is :guess and rng.chance(0.3) { step.habit = game.habits[step.seat] }
    (number, habits) = (game.hand_number(), copy game.habits)
    now += 10s
    _ = take_step(edit game, step, now)
    if game.hand_number() == number { continue }
    for seat, habit in habits {
      if game.habits[seat] != habit { first_hands[seat] = number + 1 }
    }

    for me in game.hand.seats {
      sight = game.sight(me)
      for rival in sight.rivals() {
        shared = game.past[first_hands[rival] - 1..].filter(it => it.has(me) and it.has(rival))
        held = shared.map(hand => hand.holdings[hand.spot_of(rival) else never].cards)
        for twitched in [true, false] {
          expect evidence.cards_by_ear(sight, rival, twitched)
            == held.filter(cards => game.habits[rival].fits(cards) == twitched)
        }
      }
    }
  }
}

// The ears that `rival` has stared at, as the game knows them, in the hands that `me` saw finished.
// Nobody may learn of their own ear from the count.
fn model_ears_stared_at(game: Game, me: Size, rival: Size) -> List<Bool> {
  (game.past + [game.hand]).filter(hand => hand.is_over() and hand.has(me)).filter_map(hand => {
    stare = try hand.holdings[try hand.seats.find(rival)].stare
    if stare.target == me { return none }
    hand.holdings[hand.seats.find(stare.target) else never].twitches
  })
}

test "whoever comes and goes, the notebook counts each stare at another's ear that you saw settled" (
  seed: u32,
  seats: SeatCount,
) {
  set_time_limit(2m)
  var rng = random.new(seed), now = Moment.epoch()
  var game = Game(drawn_players(edit rng, seats), drawn_luck(edit rng), now)
  while not game.is_over {
    var step = drawn_step(edit rng, game, is_busy: true)
    if step.kind is :guess and rng.chance(0.3) { step.habit = game.habits[step.seat] }
    now += 10s
    _ = take_step(edit game, step, now)
    me = game.hand.seats[rng.below(game.hand.seats.size)]
    sight = game.sight(me)
    for rival in sight.rivals() {
      ears = model_ears_stared_at(game, me, rival)
      for twitched in [true, false] {
        expect evidence.stares_by_ear(sight, rival, twitched) == ears.count(it => it == twitched)
      }
    }
  }
}

// Draws again each rival's whim in this hand, and the habit that `me` would get by naming theirs.
fn redraw_around(edit game: Game, me: Int, edit rng: random.Rng) {
  for spot, seat in copy game.hand.seats {
    if seat != me { game.hand.holdings[spot].whim = drawn_whim(edit rng) }
    if seat == me and not game.deals_left.is_empty() {
      game.deals_left[0][spot].shift = 1 + rng.below(11)
    }
  }
}

// The two games differ in one player's habits, from the first to the last, and in all their rivals'
// whims. That player may be in any seat, may be a regular, and may leave and come back.
test "nothing that a player sees or is refused depends on their habit, until they name it" (
  seed: u32,
  seats: SeatCount,
  other_habit: Habit,
  is_busy: Bool,
) {
  set_time_limit(2m)
  var rng = random.new(seed), now = Moment.epoch()
  (players, me) = (drawn_players(edit rng, seats), rng.below(seats))
  var luck = drawn_luck(edit rng)
  var first = Game(players, luck, now)

  // If the first habit is the same, it can be named in both games, and then they differ in the
  // next.
  if rng.chance(0.5) { luck.habits[me] = other_habit }
  var second = Game(players, luck, now)

  while not first.is_over {
    redraw_around(edit second, me, edit rng)
    expect first.sight(me) == second.sight(me)
    var step = drawn_step(edit rng, first, is_busy)
    if step.seat == me and rng.chance(0.5) { step.habit = first.habits[me] }
    now += 10s
    turn = first.house_turn()
    refusal = take_step(edit first, step, now)
    if turn is some(rival) and rival != me and step.kind is not :come_or_go {
      // A regular reacts to the ear, as they're meant to, so they make the same moves in both.
      spot = first.spot_of(rival)
      moves = Holding { ..first.hand.holdings[spot], whim: second.hand.holdings[spot].whim }
      second.timed(now, game => { game.hand.holdings[spot] = moves })
    } else {
      expect take_step(edit second, step, now) == refusal
    }

    // A guess that's right in just one game shows nothing while it's sealed, but mustn't be judged.
    guessed = first.guess_of(me)?.habit()
    if not first.is_over and (guessed == first.habits[me]) != (guessed == second.habits[me]) {
      expect first.sight(me) == second.sight(me)
      first.guess(me, none)
      second.guess(me, none)
    }
  }

  // The end tells them their last habit, and nothing more.
  var last = second.sight(me)
  last.seats[me].last_habit = first.habits[me]
  expect last == first.sight(me) and (is_busy or last.hand.number == 12)
}

// The same game, with all that's hidden from `me` in this hand drawn again, apart from their own
// whim. So is every whim of the hands before it, and every ear of those that they missed.
fn redrawn(game: Game, me: Int, edit rng: random.Rng) -> Game {
  var other = copy game
  other.deals_left = drawn_luck(edit rng).deals[..game.deals_left.size]
  for edit hand in other.past {
    was_missed = not hand.has(me)
    for edit holding in hand.holdings {
      holding.whim = drawn_whim(edit rng)
      if was_missed { holding.twitches = rng.chance(0.5) }
    }
  }

  for spot, edit holding in other.hand.holdings {
    seat = game.hand.seats[spot]
    if seat != me { holding.whim = drawn_whim(edit rng) }
    habit = Habit.all[rng.below(12)]
    cards = if seat == me { holding.cards } else { Cards(1 + rng.below(10), 1 + rng.below(10)) }
    if seat != me and habit.fits(cards) != holding.twitches { continue }
    other.habits[seat] = habit
    holding = Holding { ..holding, cards, twitches: habit.fits(cards) }
  }

  other
}

test "a regular's moves don't depend on anything that's hidden from their seat" (
  seed: u32,
  seats: SeatCount,
  is_busy: Bool,
) {
  set_time_limit(2m)
  var rng = random.new(seed), players = drawn_players(edit rng, seats), now = Moment.epoch()
  players[1] = Player.of(Regular.all[0])
  var game = Game(players, drawn_luck(edit rng), now)
  while not game.is_over {
    now += 10s
    seat = game.house_turn() else {
      _ = take_step(edit game, drawn_step(edit rng, game, is_busy), now)
      continue
    }

    spot = game.spot_of(seat)
    var other = redrawn(game, seat, edit rng), on_a_whim = copy game
    on_a_whim.hand.holdings[spot].whim = drawn_whim(edit rng)
    game.timed(now, current => current.take_house_turn())
    other.take_house_turn()
    (made, other_made) = (game.hand.holdings[spot], other.hand.holdings[spot])
    expect Holding { ..other_made, twitches: made.twitches } == made

    // Their own whim decides their stare, and nothing else.
    on_a_whim.take_house_turn()
    expect Holding { ..on_a_whim.hand.holdings[spot], whim: made.whim, stare: made.stare } == made
  }
}

// ## Cheats

type Stage = mid_hand | between_hands | after_last_hand | ended

// The sample game, which Ann hosts. In the middle of its first hand, she has folded.
fn sample_at(stage: Stage) -> Game {
  var game = sample()
  game.choose(0, :fold)
  if stage is :mid_hand { return game }
  if stage is not :between_hands {
    for _ in 0..2 { next_hand(edit game) }
  }

  play_out(edit game)
  if stage is :ended { game.move_on() }
  game
}

// Returns the rule that `user_id` would break by this change, once the table has `waited` so long.
fn broken_by<E>(
  user_id: Str,
  was: Game,
  waited: Duration = 60s,
  change: fn(edit Game) fails E,
) -> Text? {
  now = was.waiting_since + waited
  var game = copy was
  game.timed(now, change)
  rule_broken(was, game, user_id, now)
}

const lasts = "a game ends after its last hand, with too few, or by the host"

test "only the host ends a game early, though anyone may end it after its last hand" {
  expect broken_by("ann", sample_at(:between_hands), game => game.end_early()) is none
  expect broken_by(each("bo", house_id), sample_at(:between_hands), game => game.end_early())
    == lasts
  expect broken_by("bo", sample_at(:after_last_hand), game => game.move_on()) is none
}

test "not even the host ends a game in the middle of a hand, or clears it away before its end" {
  expect broken_by("ann", sample_at(:mid_hand), game => { game.is_over = true }) == lasts
  expect broken_by("ann", sample_at(:between_hands), game => {
    game.move_on()
    game.is_over = true
  }) == lasts

  expect rule_broken(sample_at(:after_last_hand), none, "ann", Moment.epoch()) == lasts
  expect rule_broken(sample_at(:ended), none, "ann", Moment.epoch()) is none
  expect rule_broken(sample_at(:ended), none, "bo", Moment.epoch())
    == "only the host clears a game away"
}

test "a game that's over isn't reopened or played on" {
  (ended, rule) = (sample_at(:ended), "a game that's over never changes")
  expect broken_by("ann", ended, game => { game.is_over = false }) == rule
  expect broken_by("ann", ended, game => game.guess(0, :pair)) == rule
}

test "no deal is dropped, changed, skipped or made in the middle of a hand" {
  (between, rule) =
    (sample_at(:between_hands), "hands are dealt one at a time, as they were shuffled")
  expect broken_by("bo", between, game => game.move_on()) is none
  expect broken_by("bo", between, game => game.deals_left.clear()) == rule
  expect broken_by("bo", between, game => { game.deals_left[0][1].cards = Cards(9, 10) }) == rule
  expect broken_by("bo", sample_at(:mid_hand), game => game.move_on()) == rule
  expect broken_by("bo", between, game => {
    game.move_on()
    game.hand.holdings[1].cards = Cards(9, 10)
  }) == rule

  expect broken_by("bo", between, game => {
    game.move_on()
    game.deals_left.clear()
  }) == rule
}

test "a named habit is replaced by the one that was drawn, and not by one that anyone picks" {
  var was = sample_at(:between_hands)
  was.guess(0, :pair)
  was.deals_left[0][0].shift = 3
  expect broken_by("ann", was, game => game.move_on()) is none
  expect broken_by("ann", was, game => {
    game.move_on()
    game.habits[0] = :neighbors
  }) == "hands are dealt one at a time, as they were shuffled"
}

test "a regular's whim is the one that was drawn, and doesn't change once it's dealt" {
  expect broken_by("bo", sample_at(:mid_hand), game => { game.hand.holdings[2].whim = :hold_back })
    == "what has been dealt, chosen or stared never changes"
  expect broken_by("bo", sample_at(:between_hands), game => {
    game.move_on()
    game.hand.holdings[2].whim = :hold_back
  }) == "hands are dealt one at a time, as they were shuffled"
}

const own_moves = "nobody moves for another person, except to fold one who is away"
const hurrying = "only someone who keeps the table waiting is made to sit out"

test "someone who sits out is folded, and is only made to stay as the last one in" {
  var away = sample_at(:mid_hand)
  for seat in 1..3 { away.set_away(seat, true) }
  mover = each("ann", house_id)
  expect broken_by(mover, away, game => game.choose(1, :fold)) is none
  expect broken_by(mover, away, game => game.choose(1, :stay)) == own_moves
  expect broken_by(mover, away, game => game.set_away(1, false)) == hurrying

  away.take_house_turn()
  expect broken_by(mover, away, game => game.choose(2, :stay)) is none
}

test "only someone whose turn has lasted a minute is made to sit out" {
  expect broken_by("ann", sample_at(:mid_hand), game => game.set_away(1, true)) is none
  expect broken_by("ann", sample_at(:mid_hand), 59s, game => game.set_away(1, true)) == hurrying
  expect broken_by("ann", sample_at(:mid_hand), game => game.set_away(2, true)) == hurrying
}

test "nobody changes another person's readiness or notes" {
  var was = sample_at(:between_hands)
  (kept, added) = (Mark { subject: 2, habit: :odd }, Mark { subject: 0, habit: :even })
  was.cross_out(1, kept, true)
  was.get_ready(1)
  expect broken_by("bo", was, game => game.cross_out(1, added, true)) is none
  expect broken_by("ann", was, game => game.cross_out(1, added, true)) == own_moves
  expect broken_by("ann", was, game => game.cross_out(1, kept, false)) == own_moves
  expect broken_by("ann", was, game => game.get_ready(2)) == own_moves
  expect broken_by("ann", was, game => { game.seats[1].is_ready = false }) == own_moves
}

test "a deal is no cover for moving for someone else" {
  var was = sample_at(:between_hands)
  was.cross_out(1, Mark { subject: 2, habit: :odd }, true)
  expect broken_by("ann", was, game => game.move_on()) is none
  for cheat in 0..4 {
    broken = broken_by("ann", was, game => {
      game.move_on()
      match cheat {
        0 => game.choose(1, :fold)
        1 => game.guess(1, :pair)
        2 => game.seats[1].is_ready = true
        else => game.seats[1].crossed_out.clear()
      }
    })

    expect broken == own_moves
  }
}

test "only the house moves for a regular, and only on their turn" {
  var was = sample_at(:mid_hand)
  for seat in 1..3 { was.seats[seat].player = Player.of(Regular.all[seat]) }
  expect broken_by(house_id, was, game => game.take_house_turn()) is none
  expect broken_by("ann", was, game => game.take_house_turn()) == own_moves
  expect broken_by(house_id, was, game => game.guess(2, :pair)) == own_moves
}

test "no stranger deals, hurries or folds a player, and the house only takes its own turns" {
  (rule, outsider) =
    ("only those in a hand play it, or the house on its turn", each("mal", house_id))
  expect broken_by(outsider, sample_at(:between_hands), game => game.move_on()) == rule
  expect broken_by(outsider, sample_at(:after_last_hand), game => game.move_on()) == rule
  expect broken_by(outsider, sample_at(:mid_hand), game => game.set_away(1, true)) == rule

  var away = sample_at(:mid_hand)
  away.set_away(1, true)
  expect broken_by("mal", away, game => game.take_house_turn()) == rule
}

test "nobody chooses out of turn, or stares at themselves or at cards that are face up" {
  (mid_hand, rule) =
    (sample_at(:mid_hand), "a choice or a stare is made only when it's open to that player")
  at_cy = Stare { target: 2, bet: :odd }
  expect broken_by("cy", mid_hand, game => { game.hand.holdings[2].choice = :stay }) == rule
  expect broken_by("cy", mid_hand, game => { game.hand.holdings[2].stare = at_cy }) == rule
  expect broken_by("bo", mid_hand, game => { game.hand.holdings[1].stare = at_cy }) is none
  expect broken_by("bo", sample_at(:between_hands), game => { game.hand.holdings[1].stare = at_cy })
    == rule
}

test "the order of turns isn't changed in a hand, and moves round by one seat at a deal" {
  rule = "each deal passes the first turn to the next player"
  was = sample_at(each(Stage.mid_hand, :between_hands))
  expect broken_by("cy", was, game => { game.hand.opener = 2 }) == rule
  opener = each(0, 2)
  expect broken_by("cy", sample_at(:between_hands), game => {
    game.move_on()
    game.hand.opener = opener
  }) == rule
}

test "nobody is denied their minute to look at a hand" {
  rule = "a game moves on when everyone is ready, or has had a minute"
  expect broken_by("ann", sample_at(:between_hands), 59s, game => game.move_on()) == rule
  expect broken_by("ann", sample_at(:between_hands), 0s, game => game.end_early()) is none
  expect broken_by("bo", sample_at(:after_last_hand), 59s, game => game.move_on()) == rule
}

test "the clock is neither put back nor left running into the next turn" {
  (was, rule) = (sample_at(:mid_hand), "each wait is timed from its start")
  expect broken_by("cy", was, game => { game.waiting_since -= 1m }) == rule
  var untimed = copy was
  untimed.choose(1, :stay)
  expect rule_broken(was, untimed, "bo", was.waiting_since + 59s) == rule
}

test "a game doesn't start partway through, or already over" {
  rule = "a game starts from its first deal, with those at its table"
  var second_hand = sample()
  next_hand(edit second_hand)
  for game in [sample_at(:mid_hand), second_hand, sample_at(:ended)] {
    expect rule_broken(none, game, "ann", Moment.epoch()) == rule
  }
}

test "players don't change seats, which would show them their own ears" {
  expect broken_by("ann", sample_at(:mid_hand), game => game.seats.swap(0, 1))
    == "a game keeps its table, and each player their seat"
}

test "a guess isn't judged early, falsely or not at all, even in the last hand" {
  rule = "a guess is judged truly, and only as its hand is left behind"
  var was = sample_at(each(Stage.between_hands, :after_last_hand))
  was.guess(0, :odd)
  expect broken_by("ann", was, game => game.move_on()) is none
  expect broken_by("ann", was, game => { game.hand.holdings[0].guess = :wrong(:odd) }) == rule
  for verdict in [Guess.right(:odd), :sealed(:odd), :wrong(:even)] {
    broken = broken_by("ann", was, game => {
      game.move_on()
      edit hand = if game.is_over { game.hand } else { game.past[0] }
      hand.holdings[0].guess = verdict
    })

    expect broken == rule
  }
}

// ## Cheats by coming and going

const di = Player { id: "di", name: "di" }

// The sample game between hands, with room for Di.
fn sample_with_room() -> Game {
  var game = sample_at(:between_hands)
  game.habits.extend([Habit.odd, :even])
  for edit deal in game.deals_left { deal.push(Draw { cards: Cards(5, 6) }) }
  game
}

test "nobody gets chips before a deal, twice, or without having waited" {
  rule = "a game keeps its table, and each player their seat"
  var was = sample_with_room()
  expect broken_by("di", was, game => game.seats.push(Seat { player: di })) == rule

  was.leave("cy")
  was.newcomers.push(was.seats[2].player)
  expect broken_by("ann", was, game => game.move_on()) == rule
}

test "a hand isn't dealt to a leaver, without a newcomer, or to one player" {
  rule = "a hand is dealt to just those who have a seat"
  var was = sample_with_room()
  was.leave("cy")
  was.arrive(di)
  expect broken_by("ann", was, game => game.move_on()) is none
  expect broken_by("ann", was, game => {
    game.move_on()
    game.hand.seats = [0, 1, 2]
  }) == rule

  expect broken_by("ann", sample_with_room(), game => {
    game.move_on()
    for seat in 1..3 { game.seats[seat].has_left = true }
    game.hand = Hand { opener: 0, seats: [0], holdings: game.hand.holdings[..1] }
  }) == rule
}

test "a guest ends a game early only if nobody would have a rival" {
  var was = sample_with_room()
  was.leave("cy")
  expect broken_by("bo", was, game => game.end_early()) == lasts
  was.get_ready(0)
  expect broken_by("bo", was, game => game.leave("bo")) is none
}

test "the last hand's players get the places in a full game, and in no other" {
  var was = sample_at(each(Stage.between_hands, :after_last_hand))
  was.leave("cy")
  expect broken_by("ann", was, game => game.end_early()) is none
  expect broken_by("ann", was, game => {
    game.end_early()
    game.ran_full_length = not game.ran_full_length
  }) == "a full game's places go to those in its final hand"
}

test "only the host decides that another comes or goes, and can't bring a person back" {
  var was = sample_with_room()
  was.arrive(di)
  was.leave("cy")
  for (mover_id, is_host) in [("ann", true), ("mal", false)] {
    for id in ["bo", "di"] {
      var game = copy was
      game.leave(id)
      expect game.comes_and_goes_fairly(was, mover_id, is_host) == is_host
    }

    for player in [was.seats[2].player, Player { id: "ed", name: "ed" }, Player.of(:hazel)] {
      var game = copy was
      game.arrive(player)
      expect game.comes_and_goes_fairly(was, mover_id, is_host)
        == (is_host and player.regular is not none)
    }
  }
}

test "someone who has left or is waiting doesn't play, deal or hurry, even as the host" {
  rule = "only those in a hand play it, or the house on its turn"
  var was = sample_with_room()
  was.arrive(di)
  for id in ["bo", "ann"] { was.leave(id) }
  expect broken_by("bo", was, game => game.guess(1, :pair)) == rule
  expect broken_by(each("ann", "bo", "di"), was, game => game.move_on()) == rule
}

test "a leaver whose name dates from before names had to differ comes back with a number" {
  var was = sample_with_room()
  for seat in 1..3 { was.seats[seat].player.name = "Sam" }
  was.leave("cy")
  cy = was.seats[2].player
  numbered = cy.joining_game(at_table(was), was.players())
  expect numbered.name == "Sam 2" and broken_by("cy", was, game => game.arrive(numbered)) is none
  expect broken_by("cy", was, game => game.arrive(cy))
    == "nobody sits down under a name that's taken"
}
