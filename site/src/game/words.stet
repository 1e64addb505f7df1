// How the page puts a game into words.
import ../../../share/sight { SeenHand, Sight }

pub fn name(sight: Sight, seat: Int) -> Text {
  if seat == sight.me { "You" } else { sight.seats[seat].name }
}

pub fn chips(count: Int) -> Text { count.with_noun("chip", "chips") }

pub fn signed(count: Int) -> Text {
  if count > 0 { "+{count}" } else if count < 0 { "−{-count}" } else { "0" }
}

// As in "Ann, Bo and Cy".
pub fn listed(items: [Text]) -> Text {
  if items.size < 2 { return items.join("") }
  "{items[..items.size - 1].join(", ")} and {items[items.size - 1]}"
}

// Names these seats at the start of a sentence, as in "Bo and you".
pub fn names(sight: Sight, seats: [Int]) -> Text {
  listed(seats.map(seat => if seat == sight.me and seat != seats[0] {
    "you"
  } else {
    name(sight, seat)
  }))
}

// Says who took the pot of a hand that's over.
pub fn outcome(sight: Sight, hand: SeenHand) -> Text {
  winners = hand.order.filter(seat => hand.holdings[seat].winnings > 0)
  who = names(sight, winners)
  total = hand.holdings[winners[0]].cards?.total() else panic("the hand is over")
  if winners.size > 1 { return "{who} split the pot with {total}." }
  if hand.holdings.count((_, holding) => holding.choice == some(:stay)) == 1 {
    return "{who} took the pot unopposed, holding {total}."
  }

  "{who} took the pot with {total}."
}

expect listed(["Ann", "Bo", "Cy"]) == "Ann, Bo and Cy" and listed(["Ann"]) == "Ann"
expect [signed(2), signed(0), signed(-3)] == ["+2", "0", "−3"]
