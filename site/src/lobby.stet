// A table as it looks to someone who isn't playing, and its seats, which the players can open too.
import browser { window }
import icons { Icon }
import ../../share/house_rules { Length, max_seats }
import ../../src/games
import ../../src/seats
import ../../src/tables { Guest, Lobby }
import ./hare { Hare }
import ./player_name { PlayerName }
import ./table_actions { change_invitation, close, copy_invitation, hand_over, leave, remove }
import ./waiting { WaitingCard }

pub view TableLobby(lobby: Lobby) {
  if lobby.progress is some(progress) { <WaitingCard lobby={lobby} progress={progress}/> }
  <Places lobby={lobby}/>
  <div class="columns">
    <InviteCard lobby={lobby}/>
    if lobby.progress is none { <StartCard lobby={lobby}/> }
  </div>
  <div>
    if not lobby.is_host {
      <button class="ghost" on.click={await leave(lobby)}>"Leave this table"</button>
    } else if lobby.progress is none {
      <button class="ghost" on.click={await close(lobby)}>"Close this table"</button>
    }
  </div>
}

pub view Places(lobby: Lobby) {
  <div class="felt dark">
    <ul class="places" aria-label="Seats" tabindex="-1">
      for guest in lobby.guests { <Place lobby={lobby} guest={guest}/> }
      for seat in lobby.guests.size..max_seats {
        <li class="vacant">
          "Empty seat"
          if lobby.is_host and seat == lobby.guests.size {
            <button class="small" on.click={await Server.seats.add_regular(lobby.id)}>
              "Add a regular"
            </button>
          }
        </li>
      }
    </ul>
  </div>
}

view Place(lobby: Lobby, guest: Guest) {
  <li>
    <Hare seat={guest.seat}/>
    <strong><PlayerName name={guest.name}/></strong>
    <small>{standing(guest)}</small>
    if lobby.progress?.wait_of(guest.id) is not none { <span class="badge">"Waiting"</span> }
    if lobby.is_host and not guest.is_host and not guest.is_regular {
      <button
        class="small hand-over"
        aria-label="Make {guest.name} the host"
        on.click={await hand_over(lobby.id, guest)}
      >
        "Make host"
      </button>
    }
    if lobby.is_host and not guest.is_host {
      <button
        class="ghost icon small"
        aria-label="Remove {guest.name}"
        on.click={await remove(lobby, guest)}
      >
        <Icon name={icons.x}/>
      </button>
    }
  </li>
}

fn standing(guest: Guest) -> Str {
  if guest.is_host { return "Host" }
  if guest.is_regular { return "House regular" }
  if guest.is_me { "You" } else { "Guest" }
}

view InviteCard(lobby: Lobby) {
  <section class="card stack">
    <h2>"Invite your friends"</h2>
    <p class="muted">"Send them the link, or read out this code."</p>
    <div class="row">
      <strong class="invite-code">{lobby.code}</strong>
      <button class="end" on.click={await copy_invitation(lobby.code)}>
        <Icon name={icons.link}/>
        "Copy link"
      </button>
    </div>
    if lobby.is_host {
      <div>
        <button class="small" on.click={await change_invitation(lobby.id)}>
          "Change the invitation"
        </button>
      </div>
    }
  </section>
}

view StartCard(lobby: Lobby) {
  <section class="card stack">
    <h2>"The next game"</h2>
    if not lobby.is_host {
      <p class="muted">"The host will deal when everyone's here."</p>
    } else if lobby.guests.size < 2 {
      <p class="muted">
        "You need a rival. Invite a friend, or add one of the house's regulars, who are played by the computer."
      </p>
    } else {
      <form on.submit={await Server.games.start(lobby.id, form)}>
        <label>
          "Length"
          <select name="length" value="usual">
            for length in Length.all {
              <option value={length.name}>"{length.label}: {length.hands} hands"</option>
            }
          </select>
        </label>
        <button class="primary">"Deal the first hand"</button>
      </form>
    }
  </section>
}
