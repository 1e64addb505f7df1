import ../../share/habits { Card }

fn dealt(cards: [(Card, Card)], opener: Size = 0) -> Hand {
  holdings = cards.map(((a, b)) => Holding { cards: Cards(a, b), twitches: false })
  Hand { opener, seats: List.filled_by(cards.size, seat => Size(seat)), holdings }
}

// Makes these choices in turn.
fn played(take hand: Hand, choices: [Choice]) -> Hand {
  for choice in choices {
    hand.choose(hand.turn() else panic("too many choices"), choice)
  }

  hand
}

test "turns go round the table from the opener" {
  hand = dealt([(1, 2), (3, 4), (5, 6)], opener: 2)
  expect hand.turn() == 2
  expect played(hand, [:stay]).turn() == 0
  expect played(hand, [:stay, :fold]).turn() == 1
  expect played(hand, [:stay, :fold, :stay]).turn() is none
}

test "the highest total takes the pot, unless it has folded" {
  hand = played(dealt([(10, 10), (3, 4), (5, 6)]), [:fold, :stay, :stay])
  expect hand.pot() == 7 and hand.winners() == [2]
  expect hand.gains() == [-1, -3, 4]
}

test "a tie splits the pot, and the odd chip goes to whoever chose first" {
  hand = played(dealt([(5, 6), (1, 1), (10, 1)], opener: 1), [:fold, :stay, :stay])
  expect hand.winnings() == [3, 0, 4]
}

test "the last one in takes the pot, even if they try to fold" {
  hand = played(dealt([(9, 9), (8, 8), (1, 1)]), [:fold, :fold, each(:stay, :fold)])
  expect hand.gains() == [-1, -1, 2]
}

test "chips don't show who is ahead before the hand is over" {
  expect played(dealt([(9, 9), (1, 1), (2, 2)]), [:stay, :stay]).gains() == [-3, -3, -1]
}

test "a hand is settled among the seats that were dealt into it" {
  var hand = Hand { ..dealt([(9, 9), (1, 2), (3, 4)], opener: 1), seats: [1, 2, 4] }
  expect hand.seat_to_choose() == 2
  hand.holdings[1].stare = Stare { target: 1, bet: :pair }
  hand.holdings[2].guess = :right(:odd)
  expect played(hand, [:fold, :stay, :stay]).gains_by_seat(5)
    == [0, 4 - 2 - 4, -1 + 2 - 4, 0, -3 + 8]
}
