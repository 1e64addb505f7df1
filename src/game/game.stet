// A game, from its first deal to its last. Its secrets are in private fields, so the rest of the
// server can make moves but can't look.
part fair_play
part move_secrets
part pace
part seating
part secrets
part seeing

import calls
import server/store
import ../../share/habits { Habit }
import ../../share/house_rules { patience, starting_chips }
import ../../share/moves { Choice, Mark, Stare }
import ../../share/progress { Until, Waiter }
import ../../share/sight { SeenGuess, SeenHand, SeenHolding, SeenSeat, SeenStare, Sight }
import ./hand { Guess, Hand, Holding, are_in_order, same_gains, same_winnings }
import ./luck { Draw, Luck }
import ./player { Player }
import ./regulars

data Seat {
  player: Player,
  is_ready: Bool = false,
  is_away: Bool = false,
  has_left: Bool = false,
  crossed_out: List<Mark> = [],
}

fn Seat.is_played_by_house(self) -> Bool { @is_away or @has_left or @player.regular is not none }

pub type Game {
  seats: List<Seat>,             // everyone who has been dealt in, in the seating order
  newcomers: List<Player> = [],  // They get seats at the next deal.
  pub readonly is_over: Bool = false,
  ran_full_length: Bool = false,  // It's set as the game ends, but earlier releases didn't set it.
  habits: List<Habit>,            // the active ones by seat, and then those of the seats to come
  past: List<Hand> = [],
  hand: Hand,
  deals_left: List<List<Draw>>,
  waiting_since: Moment,
}
  claim @seats.size >= 2 and @seats.size + @newcomers.size <= @habits.size
  // Nobody waits for a second seat.
  // allow(slow-guard): no more than six wait at a time.
  claim every index, newcomer in @newcomers {
    @seats.all(seat => seat.player.id != newcomer.id)
      and every earlier in 0..index { @newcomers[earlier].id != newcomer.id }
  }
  claim every seat in @hand.seats { seat < @seats.size }
  // An ear twitches just when its habit fits the cards.
  claim every spot, holding in @hand.holdings {
    holding.twitches == @habits[@hand.seats[spot]].fits(holding.cards)
  }
  // No guess at an active habit has been judged.
  claim @is_over or every holding in @hand.holdings { holding.guess is none | some(:sealed(_)) }
  // A game isn't over, and nobody is ready for more, until the hand has been played out.
  claim if @is_over { @hand.is_over() and @deals_left.is_empty() }
  claim @hand.is_over() or every seat in @seats { not seat.is_ready }
  // No pot is left to nobody.
  claim any holding in @hand.holdings { holding.choice != some(:fold) }
  claim every hand in @past {
    hand.seats.all(seat => seat < @seats.size)
      and hand.is_over()
      and hand.holdings.any(holding => holding.stays())
  }
  // Every move keeps the rules of play that don't depend on who makes it, and leaves the clock to
  // `timed`. The proofs of `State.rules` rest on this.
  claim every pub method except [timed] {
    @waiting_since == old @waiting_since
      and if succeeds and not old @is_over { @follows_fairly_from(old self) }
  }
  // However it ends, it records whether its final hand was dealt.
  claim every pub method except [timed] {
    old @is_over or not @is_over or @ran_full_length == (old @deals_left).is_empty()
  }
  // Only the host's move ends it before it's due.
  claim every pub method except [timed, end_early] {
    if succeeds { @ends_only_when_due(old self, false) }
  }
  // Only arriving and leaving change who is there.
  claim every pub method except [timed, arrive, leave] {
    (every seat, was in old @seats { @seats[seat].has_left == was.has_left })
      and (@newcomers == old @newcomers or (@was_dealt_since(old self) and @newcomers.is_empty()))
  }
  // Only sitting out, hurrying and coming back change who sits out.
  claim every pub method except [timed, set_away, hurry, arrive] {
    every seat, was in old @seats { @seats[seat].is_away == was.is_away }
  }

pub Game is store.Row

// `luck` may have been drawn for more seats than there are players, which leaves room for others.
pub fn Game.new(players: [Player], luck: Luck, now: Moment) -> Game {
  require 2 <= players.size <= luck.habits.size and not luck.deals.is_empty()
  claim result.habits == luck.habits and result.deals_left == luck.deals[1..]
  claim every seat, holding in result.hand.holdings {
    holding.cards == luck.deals[0][seat].cards and holding.whim == luck.deals[0][seat].whim
  }

  seats = List.filled_by(players.size, seat => Size(seat))
  Game {
    seats: players.map(player => Seat { player }),
    hand: dealt(luck.deals[0], luck.habits, seats, opener: 0),
    habits: luck.habits,
    deals_left: luck.deals[1..],
    waiting_since: now,
  }
}

fn dealt(draws: [Draw], habits: [Habit], seats: [Size], opener: Size) -> Hand {
  claim every spot, holding in result.holdings {
    holding.twitches == habits[seats[spot]].fits(holding.cards)
  }

  holdings = List.filled_by(seats.size, spot => Holding {
    cards: draws[spot].cards,
    twitches: habits[seats[spot]].fits(draws[spot].cards),
    whim: draws[spot].whim,
  })

  Hand { opener, seats, holdings }
}

// By seat.
pub fn Game.players(self) -> List<Player> { @seats.map(seat => seat.player) }

pub fn Game.seat_of(self, player_id: Str) -> Int? {
  claim if result is some(seat) { @seats[seat].player.id == player_id }

  @seats.find_where(seat => seat.player.id == player_id)
}

fn Game.spot_of(self, seat: Int) -> Int {
  @hand.spot_of(seat) else panic("only someone who is dealt in makes a move")
}

// The first hand is number 1.
pub fn Game.hand_number(self) -> Int { @past.size + 1 }

pub fn Game.is_between_hands(self) -> Bool { @hand.is_over() }

pub fn Game.length(self) -> Int { @hand_number() + @deals_left.size }

// By seat. They're worked out from the hands, so there's no total to go wrong.
fn Game.chips(self) -> List<Int> {
  claim result.sum() + (if @hand.is_over() { 0 } else { @hand.pot() })
    == starting_chips * @seats.size

  // Each player has their 50, and what they've gained in each hand.
  claim if gains_in(@past, @seats.size) returns gains {
    every seat, chips in result {
      chips == 50 + gains.sum(in_hand => in_hand[seat]) + @hand.gains_by_seat(@seats.size)[seat]
    }
  }

  plus(chips_after(@past, @seats.size), @hand.gains_by_seat(@seats.size))
}

fn chips_after(hands: [Hand], seats: Size) -> List<Int> { totals(gains_in(hands, seats), seats) }

// By hand, and then by seat.
fn gains_in(hands: [Hand], seats: Size) -> List<List<Int>> {
  claim result.size == hands.size
  claim every index, in_hand in result { in_hand == hands[index].gains_by_seat(seats) }

  hands.map(hand => hand.gains_by_seat(seats))
}

fn totals(gains: [List<Int>], seats: Size) -> List<Int> {
  proved require every in_hand in gains { in_hand.size == seats }
  claim result.size == seats
  claim every seat, chips in result {
    chips == starting_chips + gains.sum(in_hand => in_hand[seat])
  }

  claim if every in_hand in gains { in_hand.sum() == 0 } { result.sum() == starting_chips * seats }

  var chips = List.filled(seats, starting_chips)
  for in_hand in gains { chips = plus(chips, in_hand) }
  chips
}

fn plus(chips: [Int], gains: [Int]) -> List<Int> {
  proved require chips.size == gains.size
  claim result.size == chips.size and result.sum() == chips.sum() + gains.sum()
  claim every seat, total in result { total == chips[seat] + gains[seat] }

  var sums = List<Int>()
  for seat, had in chips { sums.push(had + gains[seat]) }
  sums
}

// ## Moves

// A move says which hand it's for, since the screen that it came from may be behind.
pub fn Game.check_is_at(self, hand_number: Int) {
  claim succeeds == (not @is_over and hand_number == @past.size + 1)

  if @is_over { fail calls.invalid("That game is over.") }
  if hand_number != @hand_number() { fail calls.invalid("The next hand has been dealt.") }
}

pub fn Game.choose(edit self, seat: Int, choice: Choice) {
  claim succeeds == ((old @hand).seat_to_choose() == seat)
  claim if succeeds {
    spot = (old self).spot_of(seat)
    @hand.holdings[spot].choice
      == some(if (old @hand).is_last_one_in(spot) { Choice.stay } else { choice })
  }

  claim if succeeds { @moves_only_for(old self, old @seats[seat].player.id) }

  if @hand.seat_to_choose() != seat { fail calls.invalid("It isn't your turn.") }
  @hand.choose(@spot_of(seat), choice)
}

// A still ear can be stared at too, or a stare would tell its target that they were twitching.
pub fn Game.stare(edit self, seat: Int, stare: Stare) {
  claim succeeds
    == (not (old @hand).is_over()
      and old @hand.holdings[@spot_of(seat)].stare is none
      and stare.target != seat
      and @hand.has(stare.target))
  claim if succeeds { @hand.holdings[@spot_of(seat)].stare == stare }

  spot = @spot_of(seat)
  if @hand.is_over() {
    fail calls.invalid("It's too late to stare. The cards are face up.")
  }

  if @hand.holdings[spot].stare is not none { fail calls.invalid("You get one stare in a hand.") }
  if stare.target == seat or not @hand.has(stare.target) {
    fail calls.invalid("You can only stare at a rival.")
  }

  @hand.holdings[spot].stare = stare
}

// Seals a guess at the player's own habit, or withdraws it. It isn't judged yet, since the habit is
// active until the next deal.
pub fn Game.guess(edit self, seat: Int, habit: Habit?) {
  claim identical(@habits, old @habits)
  claim @hand.holdings[@spot_of(seat)].guess?.habit() == habit

  spot = @spot_of(seat)
  @hand.holdings[spot].guess = habit.map(named => Guess.sealed(named))
}

pub fn Game.cross_out(edit self, seat: Int, mark: Mark, is_crossed: Bool) {
  if mark.subject >= @seats.size { fail calls.invalid("Nobody is in that seat.") }
  @seats[seat].crossed_out.retain(other => other != mark)
  if is_crossed { @seats[seat].crossed_out.push(mark) }
}

pub fn Game.get_ready(edit self, seat: Int) {
  claim succeeds == (old @hand).is_over()

  // The game does move on once nobody else is to be waited for.
  claim if succeeds and every other in old @hand.seats {
    other == seat or old @seats[other].is_ready or (old @seats[other]).is_played_by_house()
  } {
    @is_over or @was_dealt_since(old self)
  }

  claim if succeeds { @moves_only_for(old self, old @seats[seat].player.id) }
  claim if succeeds and not old @is_over {
    @has_waited_for_all(old self, old @seats[seat].player.id)
  }

  @check_hand_is_over()
  @seats[seat].is_ready = true
  if @is_ready_to_move_on() { @move_on() }
}

// Someone has to have asked for the next hand, or an empty table would play on by itself.
fn Game.is_ready_to_move_on(self) -> Bool {
  @seats.any(seat => seat.is_ready)
    and @hand.seats.all(seat => { @seats[seat].is_ready or @seats[seat].is_played_by_house() })
}

pub fn Game.end_early(edit self) {
  claim succeeds == (old @hand).is_over()
  claim if succeeds { @is_over }

  @check_hand_is_over()
  @finish()
}

// Judges the guesses, and ends the game.
fn Game.finish(edit self) {
  proved require @hand.is_over()

  @hand = judged(@hand, @habits)
  @ran_full_length = @deals_left.is_empty()
  @deals_left.clear()
  @is_over = true
}

fn Game.check_hand_is_over(self) {
  if not @hand.is_over() { fail calls.invalid("This hand has to be played out first.") }
}

// Judges the guesses, and then deals the next hand, or ends the game if there's to be none.
fn Game.move_on(edit self) {
  proved require @hand.is_over()

  // The game ends just when there's nothing left to deal or too few to deal to, and with the habits
  // that were guessed at.
  claim @is_over == ((old @deals_left).is_empty() or not (old self).has_two_players())
  claim if @is_over {
    @habits == old @habits and @past == old @past
  } else {
    @past.size == old @past.size + 1
  }

  claim @waiting_since == old @waiting_since and (old @is_over or @follows_fairly_from(old self))
  claim if @is_over {
    @newcomers == old @newcomers and @seats == old @seats
  } else {
    @newcomers.is_empty()
  }

  // Every guess is judged truly, and nothing else about its hand changes, even if it's the last.
  claim every spot, was in old @hand.holdings {
    played = if @is_over { @hand } else { @past[@past.size - 1] }
    verdict = true_verdict(was.guess, old @habits[@hand.seats[spot]])
    played.holdings[spot] == Holding { ..was, guess: verdict }
  }

  // A deal starts everyone afresh, but keeps their notes on the habits that stay.
  claim @is_over or @hand.holdings.all(is_untouched)
  claim every seat, was in old @seats {
    if @is_over {
      @seats[seat] == was
    } else {
      @seats[seat] == Seat {
        ..was,
        is_ready: false,
        crossed_out: on_unchanged_habits(was.crossed_out, old @habits, @habits),
      }
    }
  }

  // A habit is replaced if its owner named it, and otherwise stays.
  claim every seat, habit in old @habits {
    @is_over or (@habits[seat] != habit) == ((old self).guess_of(seat)?.habit() == habit)
  }

  // The new hand's ears follow the new habits, and the old hand's stay as they were.
  claim every spot, holding in @hand.holdings {
    @is_over or holding.twitches == @habits[@hand.seats[spot]].fits(holding.cards)
  }

  claim every spot, holding in old @hand.holdings {
    @is_over or @past[@past.size - 1].holdings[spot].twitches == holding.twitches
  }

  // A guess that's shown to be right is of a habit that its owner no longer has.
  claim every spot, seat in old @hand.seats {
    @is_over or @past[@past.size - 1].holdings[spot].guess != some(:right(@habits[seat]))
  }

  seats = next_seats(@seats, @newcomers.size)
  if @deals_left.is_empty() or seats.size < 2 { return @finish() }

  @hand = judged(@hand, @habits)
  draws = @deals_left.remove(0)
  @habits = next_habits(@habits, @hand, draws)
  spec was = @seats
  @seats = @seats.map(seat => seat.after(@hand)) + @newcomers.map(player => Seat { player })
  @newcomers.clear()
  prove every seat in 0..was.size {
    @seats[seat].crossed_out == on_unchanged_habits(was[seat].crossed_out, old @habits, @habits)
  } by {
    filter_same(
      was[seat].crossed_out,
      mark => not @hand.was_named_by(mark.subject),
      mark => (old @habits).get(mark.subject) == @habits.get(mark.subject),
    )
  }

  opener = seats.find_where(seat => seat > @hand.seats[@hand.opener]) else 0
  next = dealt(draws, @habits, seats, opener)
  @past.push(replace(edit @hand, next))
}

// The seats that the next hand is dealt to, with a new one for each newcomer.
fn next_seats(seats: [Seat], newcomers: Size) -> List<Size> {
  claim are_in_order(result)
  claim result.size == seats.count(seat => not seat.has_left) + newcomers
  claim every seat in result { seat < seats.size + newcomers }
  claim every seat in 0..seats.size + newcomers {
    result.has(seat) == (seat >= seats.size or not seats[seat].has_left)
  }

  var dealt_to = List<Size>()
  for seat in 0..seats.size + newcomers {
    invariant are_in_order(dealt_to) and every earlier in dealt_to { earlier < seat }
    invariant dealt_to.size
      == seats[..min(seat, seats.size)].count(it => not it.has_left) + max(0, seat - seats.size)
    invariant every earlier in 0..seat {
      dealt_to.has(earlier) == (earlier >= seats.size or not seats[earlier].has_left)
    }

    if seat >= seats.size or not seats[seat].has_left { dealt_to.push(seat) }
  }

  dealt_to
}

// A note about a habit goes when the habit does.
fn Seat.after(self, hand: Hand) -> Seat {
  crossed_out = @crossed_out.filter(mark => not hand.was_named_by(mark.subject))
  Seat { ..self, is_ready: false, crossed_out }
}

fn judged(hand: Hand, habits: [Habit]) -> Hand {
  holdings = List.filled_by(hand.holdings.size, spot => {
    (holding, habit) = (hand.holdings[spot], habits[hand.seats[spot]])
    named = holding.guess?.habit() else return holding
    Holding { ..holding, guess: if named == habit { :right(named) } else { :wrong(named) } }
  })

  Hand { ..copy hand, holdings }
}

fn next_habits(habits: [Habit], hand: Hand, draws: [Draw]) -> List<Habit> {
  List.filled_by(habits.size, seat => {
    if hand.spot_of(seat) is some(spot) and hand.holdings[spot].named_habit() {
      draws[spot].habit_after(habits[seat])
    } else {
      habits[seat]
    }
  })
}
