// What a player can do in a hand.

pub type Choice = stay | fold
