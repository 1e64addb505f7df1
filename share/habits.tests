// Each count is worked out by hand, from the 100 ways to draw two numbers.
table draws_that_fit(habit: Habit) -> Int {
  :pair                     => 10
  :neighbors                => 18
  :wide_gap                 => 30
  :odd or :even             => 50
  :threes                   => 33
  :high_total or :low_total => 28
  :both_high or :both_low   => 25
  :big_card or :small_card  => 36
}

test "each habit fits as many hands as its words say" {
  for habit in Habit.all {
    expect all_draws().count(cards => habit.fits(cards)) == draws_that_fit(habit)
  }
}

fn fitting(a: Card, b: Card) -> List<Habit> { Habit.all.filter(habit => habit.fits(Cards(a, b))) }

expect fitting(7, 7) == [:pair, :even, :high_total, :both_high]
expect fitting(2, 1) == [:neighbors, :odd, :threes, :low_total, :both_low, :small_card]
expect fitting(9, 4) == [:wide_gap, :odd, :big_card]
expect fitting(5, 6) == [:neighbors, :odd]

test "any two habits can be told apart by watching" {
  for a in Habit.all {
    for b in Habit.all {
      expect a == b or all_draws().any(cards => a.fits(cards) != b.fits(cards))
    }
  }
}
