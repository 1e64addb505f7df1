// The numbers that the server plays by and the page explains.

pub const max_seats = 6
