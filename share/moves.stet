// What a player can do in a hand.

// A move names the hand that its player was looking at.
pub data HandId { game_id: Text, number: Int }

pub type Choice = stay | fold
