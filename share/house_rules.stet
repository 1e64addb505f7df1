// The numbers that the server plays by and the page explains.

pub const max_seats = 6

pub const starting_chips = 50
pub const ante = 1
pub const cost_to_stay = 2

// A right stare takes this from its target. A wrong one pays them more, so that blind stares lose.
pub const stare_prize = 2
pub const stare_penalty = 3

// Whoever names their habit takes this from each rival, and a wrong guess pays each of them.
pub const guess_prize = 4
pub const guess_penalty = 1

// How long the table has to wait for someone before it can hurry them.
pub const patience = 60s

pub table Length | hands: Size | label: Str {
  short          | 12          | "Quick"
  usual          | 20          | "Standard"
  long           | 30          | "All evening"
}
