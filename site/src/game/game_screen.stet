// A game that's under way.
import icons { Icon }
import widgets/dialog
import widgets/menus
import ../../../share/moves { HandId }
import ../../../share/sight { Sight }
import ../../../src/games { SeenGame }
import ../../../src/playing
import ../../../src/tables { Lobby }
import ../seat_list { SeatList }
import ../table_actions { change_invitation, copy_invitation, end_early, end_label, leave }
import ../waiting { Company }
import ./felt { Felt }
import ./history { History }
import ./notebook { Notebook }

pub view GameScreen(lobby: Lobby, game: SeenGame) {
  live sight = game.sight

  if @sight.hand.turn == @sight.me { <title>"Your turn · {lobby.name}"</title> }
  <main class="game">
    <header>
      <h1>{lobby.name}</h1>
      <p class="badge">"Hand {@sight.hand.number} of {@sight.length}"</p>
      <GameMenu lobby={lobby} sight={@sight} hand_id={game.hand_id}/>
    </header>
    <div>
      <Felt sight={@sight} hand_id={game.hand_id}/>
      <Company lobby={lobby}/>
    </div>
    <Notebook sight={@sight} hand_id={game.hand_id}/>
    <details class="hands">
      <summary>"Hand by hand"</summary>
      <History sight={@sight}/>
    </details>
  </main>
}

view GameMenu(lobby: Lobby, sight: Sight, hand_id: HandId) {
  var is_showing_seats = false

  <menus.Menu class="ghost icon" aria-label="More">
    view label() { <Icon name={icons.ellipsis}/> }
    if not sight.seats[sight.me].is_away {
      <menus.MenuItem on.click={await Server.playing.set_away(hand_id, true)}>
        "Sit out"
      </menus.MenuItem>
    }
    <menus.MenuItem on.click={@is_showing_seats = true}>
      if lobby.is_host { "Manage the seats" } else { "See the seats" }
    </menus.MenuItem>
    <menus.MenuItem aria-description={lobby.code} on.click={await copy_invitation(lobby.code)}>
      "Copy the invitation"
      <small class="muted end" aria-hidden="true">{lobby.code}</small>
    </menus.MenuItem>
    if lobby.is_host {
      <menus.MenuItem on.click={await change_invitation(lobby.id)}>
        "Change the invitation"
      </menus.MenuItem>
      if lobby.progress is some(progress) {
        <menus.MenuItem
          disabled={not progress.is_between_hands}
          on.click={await end_early(progress)}
        >
          {end_label(progress)}
        </menus.MenuItem>
      }
    } else {
      <menus.MenuItem on.click={await leave(lobby)}>"Leave this table"</menus.MenuItem>
    }
  </menus.Menu>
  if @is_showing_seats {
    <dialog.Dialog class="seats-dialog" aria-label="Seats" on.close={@is_showing_seats = false}>
      <div class="row">
        <h2>"Seats"</h2>
        <button class="end" on.click={@is_showing_seats = false}>"Close"</button>
      </div>
      <SeatList lobby={lobby}/>
    </dialog.Dialog>
  }
}
