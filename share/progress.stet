// What everyone at a table may know of a game that's under way, even while they wait to join it.
import ./moves { HandId }

pub type Until = next_hand | next_game

// Someone who has a seat at the table, but no cards.
pub data Waiter { id: Text, name: Text, until: Until }

pub data Progress {
  hand_id: HandId,
  is_last_hand: Bool,
  is_between_hands: Bool,
  waiters: List<Waiter>,
}

pub fn Progress.wait_of(self, player_id: Str) -> Until? {
  @waiters.first_where(waiter => waiter.id == player_id)?.until
}
