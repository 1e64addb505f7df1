// A table's seats and who is in them, for its lobby and for the dialog that opens over a game.
import icons { Icon }
import ../../share/house_rules { max_seats }
import ../../src/seats
import ../../src/tables { Guest, Lobby }
import ./hare { Hare }
import ./player_name { PlayerName }
import ./table_actions { hand_over, remove }

pub view SeatList(lobby: Lobby) {
  <div class="felt dark">
    <ul class="seat-list" aria-label="Seats" tabindex="-1">
      for guest in lobby.guests { <TakenSeat lobby={lobby} guest={guest}/> }
      for seat in lobby.guests.size..max_seats {
        <li class="vacant">
          "Empty seat"
          if lobby.is_host and seat == lobby.guests.size {
            <button class="small" on.click={await Server.seats.add_regular(lobby.id)}>
              "Add a regular"
            </button>
          }
        </li>
      }
    </ul>
  </div>
}

view TakenSeat(lobby: Lobby, guest: Guest) {
  <li>
    <Hare seat={guest.seat}/>
    <strong><PlayerName name={guest.name}/></strong>
    <small>{caption(guest)}</small>
    if lobby.progress?.wait_of(guest.id) is not none { <span class="badge">"Waiting"</span> }
    if lobby.is_host and not guest.is_host and not guest.is_regular {
      <button
        class="small hand-over"
        aria-label="Make {guest.name} the host"
        on.click={await hand_over(lobby.id, guest)}
      >
        "Make host"
      </button>
    }
    if lobby.is_host and not guest.is_host {
      <button
        class="ghost icon small"
        aria-label="Remove {guest.name}"
        on.click={await remove(lobby, guest)}
      >
        <Icon name={icons.x}/>
      </button>
    }
  </li>
}

fn caption(guest: Guest) -> Str {
  if guest.is_host { return "Host" }
  if guest.is_regular { return "House regular" }
  if guest.is_me { "You" } else { "Guest" }
}
