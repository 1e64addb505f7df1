// The numbers that the server plays by and the page explains.

pub const max_seats = 6

pub const ante = 1
pub const cost_to_stay = 2
