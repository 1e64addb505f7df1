// Cheats, which are changes to a game that no request can make. Each goes through `broken_by` or
// `rule_broken`, and names the rule that has to refuse it.
import ../../share/habits { Cards }
import ../state { rule_broken }
import ./regulars { Regular }

type Stage = mid_hand | between_hands | after_last_hand | ended

// The sample game, which Ann hosts. In the middle of its first hand, she has folded.
fn sample_at(stage: Stage) -> Game {
  var game = sample()
  game.choose(0, :fold)
  if stage is :mid_hand { return game }
  if stage is not :between_hands {
    for _ in 0..2 { next_hand(edit game) }
  }

  play_out(edit game)
  if stage is :ended { game.move_on() }
  game
}

// The middle of its first hand, once Ann has also sealed a right guess at her habit.
fn sample_with_guess() -> Game {
  var game = sample_at(:mid_hand)
  game.guess(0, :pair)
  game
}

// Returns the rule that `user_id` would break by this change, once the table has `waited` so long.
fn broken_by<E>(
  user_id: Str,
  was: Game,
  waited: Duration = 60s,
  change: fn(edit Game) fails E,
) -> Text? {
  now = was.waiting_since + waited
  var game = copy was
  game.timed(now, change)
  rule_broken(was, game, user_id, now)
}

// ## Cheats with the cards, the habits and the chips

test "a hand's cards aren't swapped, and a fold isn't taken back" {
  (was, rule) = (sample_with_guess(), "what has been dealt, chosen or stared never changes")
  expect broken_by("ann", was, 0s, game => { game.hand.holdings[0].cards = Cards(10, 10) }) == rule
  expect broken_by("ann", was, 0s, game => { game.hand.holdings[0].choice = :stay }) == rule
}

test "a named habit isn't replaced before the next deal" {
  expect broken_by("ann", sample_with_guess(), 0s, game => { game.habits[0] = :even })
    == "a habit changes when it's been named, at the next deal"
}

// Each cheat has somehow been saved already, which leaves only the invariants to notice.
test "no move is saved in a game with a false ear, or a pot that's left to nobody" {
  var stilled = sample_with_guess(), all_folded = sample_with_guess()
  stilled.hand.holdings[0].twitches = false
  expect broken_by("ann", stilled, 0s, game => game.guess(0, :odd))
    == "an ear twitches on exactly the hands that fit its habit"

  for edit holding in all_folded.hand.holdings { holding.choice = :fold }
  expect broken_by("ann", all_folded, 0s, game => game.guess(0, :odd)) == "no chip is made or lost"
}

test "no deal is dropped, changed, skipped or made in the middle of a hand" {
  (between, rule) =
    (sample_at(:between_hands), "hands are dealt one at a time, as they were shuffled")
  expect broken_by("bo", between, game => game.move_on()) is none
  expect broken_by("bo", between, game => game.deals_left.clear()) == rule
  expect broken_by("bo", between, game => { game.deals_left[0][1].cards = Cards(9, 10) }) == rule
  expect broken_by("bo", sample_at(:mid_hand), game => game.move_on()) == rule
  expect broken_by("bo", between, game => {
    game.move_on()
    game.hand.holdings[1].cards = Cards(9, 10)
  }) == rule

  expect broken_by("bo", between, game => {
    game.move_on()
    game.deals_left.clear()
  }) == rule
}

test "a named habit is replaced by the one that was drawn, and not by one that anyone picks" {
  var was = sample_at(:between_hands)
  was.guess(0, :pair)
  was.deals_left[0][0].shift = 3
  expect broken_by("ann", was, game => game.move_on()) is none
  expect broken_by("ann", was, game => {
    game.move_on()
    game.habits[0] = :neighbors
  }) == "hands are dealt one at a time, as they were shuffled"
}

test "a regular's whim is the one that was drawn, and doesn't change once it's dealt" {
  expect broken_by("bo", sample_at(:mid_hand), game => { game.hand.holdings[2].whim = :hold_back })
    == "what has been dealt, chosen or stared never changes"
  expect broken_by("bo", sample_at(:between_hands), game => {
    game.move_on()
    game.hand.holdings[2].whim = :hold_back
  }) == "hands are dealt one at a time, as they were shuffled"
}

test "a guess isn't judged early, falsely or not at all, even in the last hand" {
  rule = "a guess is judged truly, and only as its hand is left behind"
  var was = sample_at(each(Stage.between_hands, :after_last_hand))
  was.guess(0, :odd)
  expect broken_by("ann", was, game => game.move_on()) is none
  expect broken_by("ann", was, game => { game.hand.holdings[0].guess = :wrong(:odd) }) == rule
  for verdict in [Guess.right(:odd), :sealed(:odd), :wrong(:even)] {
    broken = broken_by("ann", was, game => {
      game.move_on()
      edit hand = if game.is_over { game.hand } else { game.past[0] }
      hand.holdings[0].guess = verdict
    })

    expect broken == rule
  }
}

// ## Cheats at the start and the end

test "only the host starts a game" {
  expect rule_broken(none, sample(), "ann", Moment.epoch()) is none
  expect rule_broken(none, sample(), "bo", Moment.epoch()) == "only the host starts a game"
}

test "a game doesn't start partway through, or already over" {
  rule = "a game starts from its first deal, with those at its table"
  var second_hand = sample()
  next_hand(edit second_hand)
  for game in [sample_at(:mid_hand), second_hand, sample_at(:ended)] {
    expect rule_broken(none, game, "ann", Moment.epoch()) == rule
  }
}

const lasts = "a game ends after its last hand, with too few, or by the host"

test "only the host ends a game early, though anyone may end it after its last hand" {
  expect broken_by("ann", sample_at(:between_hands), game => game.end_early()) is none
  expect broken_by(each("bo", house_id), sample_at(:between_hands), game => game.end_early())
    == lasts
  expect broken_by("bo", sample_at(:after_last_hand), game => game.move_on()) is none
}

test "not even the host ends a game in the middle of a hand, or clears it away before its end" {
  expect broken_by("ann", sample_at(:mid_hand), game => { game.is_over = true }) == lasts
  expect broken_by("ann", sample_at(:between_hands), game => {
    game.move_on()
    game.is_over = true
  }) == lasts

  expect rule_broken(sample_at(:after_last_hand), none, "ann", Moment.epoch()) == lasts
  expect rule_broken(sample_at(:ended), none, "ann", Moment.epoch()) is none
  expect rule_broken(sample_at(:ended), none, "bo", Moment.epoch())
    == "only the host clears a game away"
}

test "a game that's over isn't reopened or played on" {
  (ended, rule) = (sample_at(:ended), "a game that's over never changes")
  expect broken_by("ann", ended, game => { game.is_over = false }) == rule
  expect broken_by("ann", ended, game => game.guess(0, :pair)) == rule
}

// ## Cheats with turns and time

const own_moves = "nobody moves for another person, except to fold one who is away"
const hurrying = "only someone who keeps the table waiting is made to sit out"

test "nobody moves for another person, except to fold one who is away" {
  (was, at_cy) = (sample_with_guess(), Stare { target: 2, bet: :odd })
  expect broken_by("bo", was, 0s, game => game.choose(1, :stay)) is none
  expect broken_by("cy", was, 0s, game => game.choose(1, :stay)) == own_moves
  expect broken_by("cy", was, 0s, game => game.guess(0, :odd)) == own_moves
  expect broken_by("cy", was, 0s, game => game.stare(1, at_cy)) == own_moves
  expect broken_by("cy", was, 60s, game => game.hurry(2, was.waiting_since + 60s)) is none
  expect broken_by("cy", was, 59s, game => game.hurry(2, was.waiting_since + 60s)) == hurrying
}

test "someone who sits out is folded, and is only made to stay as the last one in" {
  var away = sample_at(:mid_hand)
  for seat in 1..3 { away.set_away(seat, true) }
  mover = each("ann", house_id)
  expect broken_by(mover, away, game => game.choose(1, :fold)) is none
  expect broken_by(mover, away, game => game.choose(1, :stay)) == own_moves
  expect broken_by(mover, away, game => game.set_away(1, false)) == hurrying

  away.take_house_turn()
  expect broken_by(mover, away, game => game.choose(2, :stay)) is none
}

test "only someone whose turn has lasted a minute is made to sit out" {
  expect broken_by("ann", sample_at(:mid_hand), game => game.set_away(1, true)) is none
  expect broken_by("ann", sample_at(:mid_hand), 59s, game => game.set_away(1, true)) == hurrying
  expect broken_by("ann", sample_at(:mid_hand), game => game.set_away(2, true)) == hurrying
}

test "nobody changes another person's readiness or notes" {
  var was = sample_at(:between_hands)
  (kept, added) = (Mark { subject: 2, habit: :odd }, Mark { subject: 0, habit: :even })
  was.cross_out(1, kept, true)
  was.get_ready(1)
  expect broken_by("bo", was, game => game.cross_out(1, added, true)) is none
  expect broken_by("ann", was, game => game.cross_out(1, added, true)) == own_moves
  expect broken_by("ann", was, game => game.cross_out(1, kept, false)) == own_moves
  expect broken_by("ann", was, game => game.get_ready(2)) == own_moves
  expect broken_by("ann", was, game => { game.seats[1].is_ready = false }) == own_moves
}

test "a deal is no cover for moving for someone else" {
  var was = sample_at(:between_hands)
  was.cross_out(1, Mark { subject: 2, habit: :odd }, true)
  expect broken_by("ann", was, game => game.move_on()) is none
  for cheat in 0..4 {
    broken = broken_by("ann", was, game => {
      game.move_on()
      match cheat {
        0 => game.choose(1, :fold)
        1 => game.guess(1, :pair)
        2 => game.seats[1].is_ready = true
        else => game.seats[1].crossed_out.clear()
      }
    })

    expect broken == own_moves
  }
}

test "only the house moves for a regular, and only on their turn" {
  var was = sample_at(:mid_hand)
  for seat in 1..3 { was.seats[seat].player = Player.of(Regular.all[seat]) }
  expect broken_by(house_id, was, game => game.take_house_turn()) is none
  expect broken_by("ann", was, game => game.take_house_turn()) == own_moves
  expect broken_by(house_id, was, game => game.guess(2, :pair)) == own_moves
}

test "no stranger deals, hurries or folds a player, and the house only takes its own turns" {
  (rule, outsider) =
    ("only those in a hand play it, or the house on its turn", each("mal", house_id))
  expect broken_by(outsider, sample_at(:between_hands), game => game.move_on()) == rule
  expect broken_by(outsider, sample_at(:after_last_hand), game => game.move_on()) == rule
  expect broken_by(outsider, sample_at(:mid_hand), game => game.set_away(1, true)) == rule

  var away = sample_at(:mid_hand)
  away.set_away(1, true)
  expect broken_by("mal", away, game => game.take_house_turn()) == rule
}

test "nobody chooses out of turn, or stares at themselves or at cards that are face up" {
  (mid_hand, rule) =
    (sample_at(:mid_hand), "a choice or a stare is made only when it's open to that player")
  at_cy = Stare { target: 2, bet: :odd }
  expect broken_by("cy", mid_hand, game => { game.hand.holdings[2].choice = :stay }) == rule
  expect broken_by("cy", mid_hand, game => { game.hand.holdings[2].stare = at_cy }) == rule
  expect broken_by("bo", mid_hand, game => { game.hand.holdings[1].stare = at_cy }) is none
  expect broken_by("bo", sample_at(:between_hands), game => { game.hand.holdings[1].stare = at_cy })
    == rule
}

test "the order of turns isn't changed in a hand, and moves round by one seat at a deal" {
  rule = "each deal passes the first turn to the next player"
  was = sample_at(each(Stage.mid_hand, :between_hands))
  expect broken_by("cy", was, game => { game.hand.opener = 2 }) == rule
  opener = each(0, 2)
  expect broken_by("cy", sample_at(:between_hands), game => {
    game.move_on()
    game.hand.opener = opener
  }) == rule
}

test "nobody is denied their minute to look at a hand" {
  rule = "a game moves on when everyone is ready, or has had a minute"
  expect broken_by("ann", sample_at(:between_hands), 59s, game => game.move_on()) == rule
  expect broken_by("ann", sample_at(:between_hands), 0s, game => game.end_early()) is none
  expect broken_by("bo", sample_at(:after_last_hand), 59s, game => game.move_on()) == rule
}

test "the clock is neither put back nor left running into the next turn" {
  (was, rule) = (sample_at(:mid_hand), "each wait is timed from its start")
  expect broken_by("cy", was, game => { game.waiting_since -= 1m }) == rule
  var untimed = copy was
  untimed.choose(1, :stay)
  expect rule_broken(was, untimed, "bo", was.waiting_since + 59s) == rule
}

// ## Cheats by coming and going

const di = Player { id: "di", name: "di" }

// The sample game between hands, with room for Di.
fn sample_with_room() -> Game {
  var game = sample_at(:between_hands)
  game.habits.extend([Habit.odd, :even])
  for edit deal in game.deals_left { deal.push(Draw { cards: Cards(5, 6) }) }
  game
}

test "players don't change seats, which would show them their own ears" {
  expect broken_by("ann", sample_at(:mid_hand), game => game.seats.swap(0, 1))
    == "a game keeps its table, and each player their seat"
}

test "nobody gets chips before a deal, twice, or without having waited" {
  rule = "a game keeps its table, and each player their seat"
  var was = sample_with_room()
  expect broken_by("di", was, game => game.seats.push(Seat { player: di })) == rule

  was.leave("cy")
  was.newcomers.push(was.seats[2].player)
  expect broken_by("ann", was, game => game.move_on()) == rule
}

test "a hand isn't dealt to a leaver, without a newcomer, or to one player" {
  rule = "a hand is dealt to just those who have a seat"
  var was = sample_with_room()
  was.leave("cy")
  was.arrive(di)
  expect broken_by("ann", was, game => game.move_on()) is none
  expect broken_by("ann", was, game => {
    game.move_on()
    game.hand.seats = [0, 1, 2]
  }) == rule

  expect broken_by("ann", sample_with_room(), game => {
    game.move_on()
    for seat in 1..3 { game.seats[seat].has_left = true }
    game.hand = Hand { opener: 0, seats: [0], holdings: game.hand.holdings[..1] }
  }) == rule
}

test "a guest ends a game early only if nobody would have a rival" {
  var was = sample_with_room()
  was.leave("cy")
  expect broken_by("bo", was, game => game.end_early()) == lasts
  was.get_ready(0)
  expect broken_by("bo", was, game => game.leave("bo")) is none
}

test "the last hand's players get the places in a full game, and in no other" {
  var was = sample_at(each(Stage.between_hands, :after_last_hand))
  was.leave("cy")
  expect broken_by("ann", was, game => game.end_early()) is none
  expect broken_by("ann", was, game => {
    game.end_early()
    game.ran_full_length = not game.ran_full_length
  }) == "a full game's places go to those in its final hand"
}

test "only the host decides that another comes or goes, and can't bring a person back" {
  var was = sample_with_room()
  was.arrive(di)
  was.leave("cy")
  for (mover_id, is_host) in [("ann", true), ("mal", false)] {
    for id in ["bo", "di"] {
      var game = copy was
      game.leave(id)
      expect game.comes_and_goes_fairly(was, mover_id, is_host) == is_host
    }

    for player in [was.seats[2].player, Player { id: "ed", name: "ed" }, Player.of(:hazel)] {
      var game = copy was
      game.arrive(player)
      expect game.comes_and_goes_fairly(was, mover_id, is_host)
        == (is_host and player.regular is not none)
    }
  }
}

test "someone who has left or is waiting doesn't play, deal or hurry, even as the host" {
  rule = "only those in a hand play it, or the house on its turn"
  var was = sample_with_room()
  was.arrive(di)
  for id in ["bo", "ann"] { was.leave(id) }
  expect broken_by("bo", was, game => game.guess(1, :pair)) == rule
  expect broken_by(each("ann", "bo", "di"), was, game => game.move_on()) == rule
}

test "a leaver whose name dates from before names had to differ comes back with a number" {
  var was = sample_with_room()
  for seat in 1..3 { was.seats[seat].player.name = "Sam" }
  was.leave("cy")
  cy = was.seats[2].player
  numbered = cy.joining_game(at_table(was), was.players())
  expect numbered.name == "Sam 2" and broken_by("cy", was, game => game.arrive(numbered)) is none
  expect broken_by("cy", was, game => game.arrive(cy))
    == "nobody sits down under a name that's taken"
}
