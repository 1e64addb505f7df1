// A table as it looks to someone who isn't playing.
import icons { Icon }
import ../../share/house_rules { Length }
import ../../src/games
import ../../src/tables { Lobby }
import ./seat_list { SeatList }
import ./table_actions { change_invitation, close, copy_invitation, leave }
import ./waiting { WaitingCard }

pub view TableLobby(lobby: Lobby) {
  if lobby.progress is some(progress) { <WaitingCard lobby={lobby} progress={progress}/> }
  <SeatList lobby={lobby}/>
  <div class="columns">
    <InviteCard lobby={lobby}/>
    if lobby.progress is none { <StartCard lobby={lobby}/> }
  </div>
  <div>
    if not lobby.is_host {
      <button class="ghost" on.click={await leave(lobby)}>"Leave this table"</button>
    } else if lobby.progress is none {
      <button class="ghost" on.click={await close(lobby)}>"Close this table"</button>
    }
  </div>
}

view InviteCard(lobby: Lobby) {
  <section class="card stack">
    <h2>"Invite your friends"</h2>
    <p class="muted">"Send them the link, or read out this code."</p>
    <div class="row">
      <strong class="invite-code">{lobby.code}</strong>
      <button class="end" on.click={await copy_invitation(lobby.code)}>
        <Icon name={icons.link}/>
        "Copy link"
      </button>
    </div>
    if lobby.is_host {
      <div>
        <button class="small" on.click={await change_invitation(lobby.id)}>
          "Change the invitation"
        </button>
      </div>
    }
  </section>
}

view StartCard(lobby: Lobby) {
  <section class="card stack">
    <h2>"The next game"</h2>
    if not lobby.is_host {
      <p class="muted">"The host will deal when everyone's here."</p>
    } else if lobby.guests.size < 2 {
      <p class="muted">
        "You need a rival. Invite a friend, or add one of the house's regulars, who are played by the computer."
      </p>
    } else {
      <form on.submit={await Server.games.start(lobby.id, form)}>
        <label>
          "Length"
          <select name="length" value="usual">
            for length in Length.all {
              <option value={length.name}>"{length.label}: {length.hands} hands"</option>
            }
          </select>
        </label>
        <button class="primary">"Deal the first hand"</button>
      </form>
    }
  </section>
}
