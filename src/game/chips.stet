// Each seat's chips. They're worked out from the hands, so there's no total to go wrong.
part of game

// By seat.
fn Game.chips(self) -> List<Int> {
  claim result.sum() + (if @hand.is_over() { 0 } else { @hand.pot() })
    == starting_chips * @seats.size

  // Each player has their 50, and what they've gained in each hand.
  claim if gains_in(@past, @seats.size) returns gains {
    every seat, chips in result {
      chips == 50 + gains.sum(in_hand => in_hand[seat]) + @hand.gains_by_seat(@seats.size)[seat]
    }
  }

  plus(chips_after(@past, @seats.size), @hand.gains_by_seat(@seats.size))
}

fn chips_after(hands: [Hand], seats: Size) -> List<Int> { totals(gains_in(hands, seats), seats) }

// By hand, and then by seat.
fn gains_in(hands: [Hand], seats: Size) -> List<List<Int>> {
  claim result.size == hands.size
  claim every index, in_hand in result { in_hand == hands[index].gains_by_seat(seats) }

  hands.map(hand => hand.gains_by_seat(seats))
}

fn totals(gains: [List<Int>], seats: Size) -> List<Int> {
  proved require every in_hand in gains { in_hand.size == seats }
  claim result.size == seats
  claim every seat, chips in result {
    chips == starting_chips + gains.sum(in_hand => in_hand[seat])
  }

  claim if every in_hand in gains { in_hand.sum() == 0 } { result.sum() == starting_chips * seats }

  var chips = List.filled(seats, starting_chips)
  for in_hand in gains { chips = plus(chips, in_hand) }
  chips
}

fn plus(chips: [Int], gains: [Int]) -> List<Int> {
  proved require chips.size == gains.size
  claim result.size == chips.size and result.sum() == chips.sum() + gains.sum()
  claim every seat, total in result { total == chips[seat] + gains[seat] }

  var sums = List<Int>()
  for seat, had in chips { sums.push(had + gains[seat]) }
  sums
}
