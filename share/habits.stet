// The cards, and the habits that a player can have. Everyone knows this list.

pub type Card = Int where 1 <= it <= 10

pub data Cards { low: Card, high: Card } where low <= high

pub fn Cards.new(a: Card, b: Card) -> Cards { Cards { low: min(a, b), high: max(a, b) } }

pub fn Cards.total(self) -> Int { @low + @high }

// `condition` finishes the sentence "The ear twitches on…".
pub table Habit | label: Str      | condition: Str {
  pair          | "Pair"          | "a pair"
  neighbors     | "Neighbors"     | "two cards that are 1 apart"
  wide_gap      | "Wide gap"      | "two cards that are 5 or more apart"
  odd           | "Odd total"     | "an odd total"
  even          | "Even total"    | "an even total"
  threes        | "Multiple of 3" | "a total that divides by 3"
  high_total    | "14 or more"    | "a total of 14 or more"
  low_total     | "8 or less"     | "a total of 8 or less"
  both_high     | "Both over 5"   | "two cards that are both over 5"
  both_low      | "Both under 6"  | "two cards that are both under 6"
  big_card      | "A 9 or a 10"   | "any hand with a 9 or a 10"
  small_card    | "A 1 or a 2"    | "any hand with a 1 or a 2"
}

pub fn Habit.fits(self, cards: Cards) -> Bool {
  match self {
    :pair => cards.low == cards.high
    :neighbors => cards.high - cards.low == 1
    :wide_gap => cards.high - cards.low >= 5
    :odd => cards.total() % 2 == 1
    :even => cards.total() % 2 == 0
    :threes => cards.total() % 3 == 0
    :high_total => cards.total() >= 14
    :low_total => cards.total() <= 8
    :both_high => cards.low > 5
    :both_low => cards.high < 6
    :big_card => cards.high >= 9
    :small_card => cards.low <= 2
  }
}

pub fn all_cards() -> List<Card> { [1, 2, 3, 4, 5, 6, 7, 8, 9, 10] }

// Every way to draw two cards, so each hand but a pair is here twice.
pub fn all_draws() -> List<Cards> { all_cards().flat_map(a => all_cards().map(b => Cards(a, b))) }
