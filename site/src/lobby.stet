// A table as it looks to someone who isn't playing, and its seats, which the players can open too.
import browser { window }
import icons { Icon }
import router
import widgets/dialog
import widgets/toasts
import ../../share/house_rules { Length, max_seats }
import ../../src/games
import ../../src/seats
import ../../src/tables { Guest, Lobby }
import ./hare { Hare }
import ./player_name { PlayerName }
import ./waiting { WaitingCard }

pub view TableLobby(lobby: Lobby) {
  if lobby.progress is some(progress) { <WaitingCard lobby={lobby} progress={progress}/> }
  <Places lobby={lobby}/>
  <div class="columns">
    <InviteCard lobby={lobby}/>
    if lobby.progress is none { <StartCard lobby={lobby}/> }
  </div>
  <div>
    if not lobby.is_host {
      <button class="ghost" on.click={await leave(lobby)}>"Leave this table"</button>
    } else if lobby.progress is none {
      <CloseButton lobby={lobby}/>
    }
  </div>
}

pub view Places(lobby: Lobby) {
  <div class="felt dark">
    <ul class="places" aria-label="Seats" tabindex="-1">
      for guest in lobby.guests { <Place lobby={lobby} guest={guest}/> }
      for seat in lobby.guests.size..max_seats {
        <li class="vacant">
          "Empty seat"
          if lobby.is_host and seat == lobby.guests.size {
            <button class="small" on.click={await Server.seats.add_regular(lobby.id)}>
              "Add a regular"
            </button>
          }
        </li>
      }
    </ul>
  </div>
}

view Place(lobby: Lobby, guest: Guest) {
  <li>
    <Hare seat={guest.seat}/>
    <strong><PlayerName name={guest.name}/></strong>
    <small>{standing(guest)}</small>
    if lobby.progress?.wait_of(guest.id) is not none { <span class="badge">"Waiting"</span> }
    if lobby.is_host and not guest.is_host and not guest.is_regular {
      <button
        class="small hand-over"
        aria-label="Make {guest.name} the host"
        on.click={await hand_over(lobby.id, guest)}
      >
        "Make host"
      </button>
    }
    if lobby.is_host and not guest.is_host {
      <button
        class="ghost icon small"
        aria-label="Remove {guest.name}"
        on.click={await remove(lobby, guest)}
      >
        <Icon name={icons.x}/>
      </button>
    }
  </li>
}

fn remove(lobby: Lobby, guest: Guest) {
  detail = if guest.is_regular {
    "If you seat them again during this game, they carry on with their chips."
  } else {
    "The invitation will change, so that they can't use it again."
  }

  is_harmless = guest.is_regular and lobby.progress is none
  if is_harmless or await dialog.confirm("Remove {guest.name}?", detail: detail, accept: "Remove") {
    await Server.seats.remove(lobby.id, guest.id)
  }
}

fn hand_over(table_id: Text, guest: Guest) {
  detail = "You'll be a guest, and only they can hand it back."
  if await dialog.confirm(
    "Hand the table to {guest.name}?",
    detail: detail,
    accept: "Hand it over",
  ) {
    await Server.tables.hand_over(table_id, guest.id)
  }
}

fn standing(guest: Guest) -> Str {
  if guest.is_host { return "Host" }
  if guest.is_regular { return "House regular" }
  if guest.is_me { "You" } else { "Guest" }
}

view InviteCard(lobby: Lobby) {
  <section class="card stack">
    <h2>"Invite your friends"</h2>
    <p class="muted">"Send them the link, or read out this code."</p>
    <div class="row">
      <strong class="invite-code">{lobby.code}</strong>
      <button class="end" on.click={await copy_invitation(lobby.code)}>
        <Icon name={icons.link}/>
        "Copy link"
      </button>
    </div>
    if lobby.is_host {
      <div>
        <button class="small" on.click={await change_invitation(lobby.id)}>
          "Change the invitation"
        </button>
      </div>
    }
  </section>
}

pub fn copy_invitation(code: Text) {
  if await Clipboard.write("{window.origin}/join/{code}") {
    toasts.show("The link is copied.", kind: :success)
  } else {
    toasts.show("Your browser wouldn't copy it. The code is {code}.", kind: :error, duration: 0s)
  }
}

pub fn change_invitation(table_id: Text) {
  detail = "The old link and code will stop working. Everyone here keeps their seat."
  if await dialog.confirm("Change the invitation?", detail: detail, accept: "Change it") {
    await Server.seats.change_invitation(table_id)
    toasts.show("The invitation is changed.", kind: :success)
  }
}

view StartCard(lobby: Lobby) {
  <section class="card stack">
    <h2>"The next game"</h2>
    if not lobby.is_host {
      <p class="muted">"The host will deal when everyone's here."</p>
    } else if lobby.guests.size < 2 {
      <p class="muted">
        "You need a rival. Invite a friend, or add one of the house's regulars, who are played by the computer."
      </p>
    } else {
      <form on.submit={await Server.games.start(lobby.id, form)}>
        <label>
          "Length"
          <select name="length" value="usual">
            for length in Length.all {
              <option value={length.name}>"{length.label}: {length.hands} hands"</option>
            }
          </select>
        </label>
        <button class="primary">"Deal the first hand"</button>
      </form>
    }
  </section>
}

view CloseButton(lobby: Lobby) {
  <button
    class="ghost"
    on.click={
      question = "Close {lobby.name} for everyone?"
      if await dialog.confirm(question, accept: "Close it", is_destructive: true) {
        await Server.tables.close(lobby.id)
        router.replace("/")
      }
    }
  >
    "Close this table"
  </button>
}

pub fn leave(lobby: Lobby) {
  var told = what_leaving_does(lobby)
  while await dialog.confirm("Leave {lobby.name}?", detail: told, accept: "Leave") {
    // Someone else may have gone, or a hand been dealt, while the question was open.
    latest = what_leaving_does(await Server.tables.lobby(lobby.id))
    if latest == told or latest.is_empty() {
      await Server.seats.leave(lobby.id)
      return router.replace("/")
    }

    told = latest
  }
}

// There's nothing to say between games.
fn what_leaving_does(lobby: Lobby) -> Text {
  progress = lobby.progress else return ""
  if progress.is_last_hand {
    has_cards = lobby.guests.any(guest => guest.is_me and progress.wait_of(guest.id) is none)
    if has_cards {
      return "This is the last hand. You still get your place in the results."
    }

    return "The game goes on without you."
  }

  dealt_in_next =
    lobby.guests.count(guest => not guest.is_me and progress.wait_of(guest.id) != some(:next_game))
  if dealt_in_next < 2 {
    return "That leaves too few players. Unless someone sits down first, the game ends with this hand and you get no place."
  }

  "The game goes on without you. If you sit down again before the last deal, you carry on with your chips."
}
