// What a player can do in a hand.

import ./habits { Habit }

// A move names the hand that its player was looking at.
pub data HandId { game_id: Text, number: Int }

pub type Choice = stay | fold

// A side bet that the cards in the seat `target` meet a condition. It's settled by the cards alone,
// so the server's answer says nothing of anyone's habit.
pub data Stare { target: Size, bet: Habit }

// A player's private note that the habit in the seat `subject` isn't this one.
pub data Mark { subject: Size, habit: Habit }
