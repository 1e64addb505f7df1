// What happens between two hands: the guesses are judged, and then the next hand is dealt or the
// game ends.
part of game

// Someone has to have asked for the next hand, or an empty table would play on by itself.
fn Game.is_ready_to_move_on(self) -> Bool {
  @seats.any(seat => seat.is_ready)
    and @hand.seats.all(seat => { @seats[seat].is_ready or @seats[seat].is_played_by_house() })
}

// Judges the guesses, and then deals the next hand, or ends the game if there's to be none. Four
// moves call it, and their proofs rest on these claims. The type's own claims cover the new ears.
fn Game.move_on(edit self) {
  proved require @hand.is_over()

  // The game ends just when there's nothing left to deal or too few to deal to, and with the habits
  // that were guessed at.
  claim @is_over == ((old @deals_left).is_empty() or not (old self).has_two_players())
  claim if @is_over {
    @habits == old @habits and @past == old @past
  } else {
    @past.size == old @past.size + 1
  }

  claim @waiting_since == old @waiting_since and (old @is_over or @follows_fairly_from(old self))
  claim if @is_over {
    @newcomers == old @newcomers and @seats == old @seats
  } else {
    @newcomers.is_empty()
  }

  // Every guess is judged truly, and nothing else about its hand changes, even if it's the last.
  claim every spot, was in old @hand.holdings {
    played = if @is_over { @hand } else { @past[@past.size - 1] }
    verdict = true_verdict(was.guess, old @habits[@hand.seats[spot]])
    played.holdings[spot] == Holding { ..was, guess: verdict }
  }

  // A deal starts everyone afresh, but keeps their notes on the habits that stay.
  claim @is_over or @hand.holdings.all(is_untouched)
  claim every seat, was in old @seats {
    if @is_over {
      @seats[seat] == was
    } else {
      @seats[seat] == Seat {
        ..was,
        is_ready: false,
        crossed_out: on_unchanged_habits(was.crossed_out, old @habits, @habits),
      }
    }
  }

  // A habit is replaced if its owner named it, and otherwise stays.
  claim every seat, habit in old @habits {
    @is_over or (@habits[seat] != habit) == ((old self).guess_of(seat)?.habit() == habit)
  }

  // A guess that's shown to be right is of a habit that its owner no longer has.
  claim every spot, seat in old @hand.seats {
    @is_over or @past[@past.size - 1].holdings[spot].guess != some(:right(@habits[seat]))
  }

  seats = next_seats(@seats, @newcomers.size)
  if @deals_left.is_empty() or seats.size < 2 { return @finish() }

  @hand = judged(@hand, @habits)
  draws = @deals_left.remove(0)
  @habits = next_habits(@habits, @hand, draws)
  spec was = @seats
  @seats = @seats.map(seat => seat.after(@hand)) + @newcomers.map(player => Seat { player })
  @newcomers.clear()
  prove every seat in 0..was.size {
    @seats[seat].crossed_out == on_unchanged_habits(was[seat].crossed_out, old @habits, @habits)
  } by {
    filter_same(
      was[seat].crossed_out,
      mark => not @hand.was_named_by(mark.subject),
      mark => (old @habits).get(mark.subject) == @habits.get(mark.subject),
    )
  }

  opener = seats.find_where(seat => seat > @hand.seats[@hand.opener]) else 0
  next = dealt(draws, @habits, seats, opener)
  @past.push(replace(edit @hand, next))
}

// Judges the guesses, and ends the game.
fn Game.finish(edit self) {
  proved require @hand.is_over()

  @hand = judged(@hand, @habits)
  @ran_full_length = @deals_left.is_empty()
  @deals_left.clear()
  @is_over = true
}

fn judged(hand: Hand, habits: [Habit]) -> Hand {
  holdings = List.filled_by(hand.holdings.size, spot => {
    (holding, habit) = (hand.holdings[spot], habits[hand.seats[spot]])
    named = holding.guess?.habit() else return holding
    Holding { ..holding, guess: if named == habit { :right(named) } else { :wrong(named) } }
  })

  Hand { ..copy hand, holdings }
}

// The seats that the next hand is dealt to, with a new one for each newcomer.
fn next_seats(seats: [Seat], newcomers: Size) -> List<Size> {
  claim are_in_order(result)
  claim result.size == seats.count(seat => not seat.has_left) + newcomers
  claim every seat in result { seat < seats.size + newcomers }
  claim every seat in 0..seats.size + newcomers {
    result.has(seat) == (seat >= seats.size or not seats[seat].has_left)
  }

  var dealt_to = List<Size>()
  for seat in 0..seats.size + newcomers {
    invariant are_in_order(dealt_to) and every earlier in dealt_to { earlier < seat }
    invariant dealt_to.size
      == seats[..min(seat, seats.size)].count(it => not it.has_left) + max(0, seat - seats.size)
    invariant every earlier in 0..seat {
      dealt_to.has(earlier) == (earlier >= seats.size or not seats[earlier].has_left)
    }

    if seat >= seats.size or not seats[seat].has_left { dealt_to.push(seat) }
  }

  dealt_to
}

fn next_habits(habits: [Habit], hand: Hand, draws: [Draw]) -> List<Habit> {
  List.filled_by(habits.size, seat => {
    if hand.spot_of(seat) is some(spot) and hand.holdings[spot].named_habit() {
      draws[spot].habit_after(habits[seat])
    } else {
      habits[seat]
    }
  })
}

// A note about a habit goes when the habit does.
fn Seat.after(self, hand: Hand) -> Seat {
  crossed_out = @crossed_out.filter(mark => not hand.was_named_by(mark.subject))
  Seat { ..self, is_ready: false, crossed_out }
}

fn dealt(draws: [Draw], habits: [Habit], seats: [Size], opener: Size) -> Hand {
  claim every spot, holding in result.holdings {
    holding.twitches == habits[seats[spot]].fits(holding.cards)
  }

  holdings = List.filled_by(seats.size, spot => Holding {
    cards: draws[spot].cards,
    twitches: habits[seats[spot]].fits(draws[spot].cards),
    whim: draws[spot].whim,
  })

  Hand { opener, seats, holdings }
}
