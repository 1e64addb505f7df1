// A game, from its first deal to its last. Its secrets are in private fields, so the rest of the
// server can make moves but can't look. This file has the type, and its parts have the rest.
part chips
part dealing
part fair_play
part move_secrets
part moves
part pace
part seating
part secrets
part seeing

import calls
import server/store
import ../../share/habits { Habit }
import ../../share/house_rules { patience, starting_chips }
import ../../share/moves { Choice, Mark, Stare }
import ../../share/progress { Until, Waiter }
import ../../share/sight { SeenGuess, SeenHand, SeenHolding, SeenSeat, SeenStare, Sight }
import ./hand { Guess, Hand, Holding, are_in_order, same_gains, same_winnings }
import ./luck { Draw, Luck }
import ./player { Player, house_id }
import ./regulars

data Seat {
  player: Player,
  is_ready: Bool = false,
  is_away: Bool = false,
  has_left: Bool = false,
  crossed_out: List<Mark> = [],
}

fn Seat.is_played_by_house(self) -> Bool { @is_away or @has_left or @player.regular is not none }

pub type Game {
  seats: List<Seat>,             // everyone who has been dealt in, in the seating order
  newcomers: List<Player> = [],  // They get seats at the next deal.
  pub readonly is_over: Bool = false,
  ran_full_length: Bool = false,  // It's set as the game ends, but earlier releases didn't set it.
  habits: List<Habit>,            // the active ones by seat, and then those of the seats to come
  past: List<Hand> = [],
  hand: Hand,
  deals_left: List<List<Draw>>,
  waiting_since: Moment,
}
  claim @seats.size >= 2 and @seats.size + @newcomers.size <= @habits.size
  // Nobody waits for a second seat.
  // allow(slow-guard): no more than six wait at a time.
  claim every index, newcomer in @newcomers {
    @seats.all(seat => seat.player.id != newcomer.id)
      and every earlier in 0..index { @newcomers[earlier].id != newcomer.id }
  }
  claim every seat in @hand.seats { seat < @seats.size }
  // An ear twitches just when its habit fits the cards.
  claim every spot, holding in @hand.holdings {
    holding.twitches == @habits[@hand.seats[spot]].fits(holding.cards)
  }
  // No guess at an active habit has been judged.
  claim @is_over or every holding in @hand.holdings { holding.guess is none | some(:sealed(_)) }
  // A game isn't over, and nobody is ready for more, until the hand has been played out.
  claim if @is_over { @hand.is_over() and @deals_left.is_empty() }
  claim @hand.is_over() or every seat in @seats { not seat.is_ready }
  // No pot is left to nobody.
  claim any holding in @hand.holdings { holding.choice != some(:fold) }
  claim every hand in @past {
    hand.seats.all(seat => seat < @seats.size)
      and hand.is_over()
      and hand.holdings.any(holding => holding.stays())
  }
  // Every move keeps the rules of play that don't depend on who makes it, and leaves the clock to
  // `timed`. The proofs of `State.rules` rest on this.
  claim every pub method except [timed] {
    @waiting_since == old @waiting_since
      and if succeeds and not old @is_over { @follows_fairly_from(old self) }
  }
  // However it ends, it records whether its final hand was dealt.
  claim every pub method except [timed] {
    old @is_over or not @is_over or @ran_full_length == (old @deals_left).is_empty()
  }
  // Only the host's move ends it before it's due.
  claim every pub method except [timed, end_early] {
    if succeeds { @ends_only_when_due(old self, false) }
  }
  // Only arriving and leaving change who is there.
  claim every pub method except [timed, arrive, leave] {
    (every seat, was in old @seats { @seats[seat].has_left == was.has_left })
      and (@newcomers == old @newcomers or (@was_dealt_since(old self) and @newcomers.is_empty()))
  }
  // Only sitting out, hurrying and coming back change who sits out.
  claim every pub method except [timed, set_away, hurry, arrive] {
    every seat, was in old @seats { @seats[seat].is_away == was.is_away }
  }

pub Game is store.Row

// `luck` may have been drawn for more seats than there are players, which leaves room for others.
pub fn Game.new(players: [Player], luck: Luck, now: Moment) -> Game {
  require 2 <= players.size <= luck.habits.size and not luck.deals.is_empty()
  claim result.habits == luck.habits and result.deals_left == luck.deals[1..]
  claim every seat, holding in result.hand.holdings {
    holding.cards == luck.deals[0][seat].cards and holding.whim == luck.deals[0][seat].whim
  }

  seats = List.filled_by(players.size, seat => Size(seat))
  Game {
    seats: players.map(player => Seat { player }),
    hand: dealt(luck.deals[0], luck.habits, seats, opener: 0),
    habits: luck.habits,
    deals_left: luck.deals[1..],
    waiting_since: now,
  }
}

// By seat.
pub fn Game.players(self) -> List<Player> { @seats.map(seat => seat.player) }

pub fn Game.seat_of(self, player_id: Str) -> Int? {
  claim if result is some(seat) { @seats[seat].player.id == player_id }

  @seats.find_where(seat => seat.player.id == player_id)
}

fn Game.spot_of(self, seat: Int) -> Int {
  @hand.spot_of(seat) else panic("only someone who is dealt in makes a move")
}

// The first hand is number 1.
pub fn Game.hand_number(self) -> Int { @past.size + 1 }

pub fn Game.is_between_hands(self) -> Bool { @hand.is_over() }

pub fn Game.length(self) -> Int { @hand_number() + @deals_left.size }
