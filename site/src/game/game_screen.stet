// A game that's under way.
import icons { Icon }
import widgets/dialog
import widgets/menus
import ../../../share/moves { HandId }
import ../../../share/sight { Sight }
import ../../../src/games { SeenGame }
import ../../../src/playing
import ../../../src/tables { Lobby }
import ../lobby { change_invitation, copy_invitation }
import ./felt { Felt }
import ./history { History }
import ./notebook { Notebook }

pub view GameScreen(lobby: Lobby, game: SeenGame) {
  live sight = game.sight

  if @sight.hand.turn == @sight.me { <title>"Your turn · {lobby.name}"</title> }
  <main class="game">
    <header>
      <h1>{lobby.name}</h1>
      <p class="badge">"Hand {@sight.hand.number} of {@sight.length}"</p>
      <GameMenu lobby={lobby} sight={@sight} hand_id={game.hand_id}/>
    </header>
    <Felt sight={@sight} hand_id={game.hand_id}/>
    <Notebook sight={@sight} hand_id={game.hand_id}/>
    <details class="hands">
      <summary>"Hand by hand"</summary>
      <History sight={@sight}/>
    </details>
  </main>
}

view GameMenu(lobby: Lobby, sight: Sight, hand_id: HandId) {
  <menus.Menu class="ghost icon" aria-label="More">
    view label() { <Icon name={icons.ellipsis}/> }
    if not sight.seats[sight.me].is_away {
      <menus.MenuItem on.click={await Server.playing.set_away(hand_id, true)}>
        "Sit out"
      </menus.MenuItem>
    }
    <menus.MenuItem aria-description={lobby.code} on.click={await copy_invitation(lobby.code)}>
      "Copy the invitation"
      <small class="muted end" aria-hidden="true">{lobby.code}</small>
    </menus.MenuItem>
    if lobby.is_host {
      <menus.MenuItem on.click={await change_invitation(lobby.id)}>
        "Change the invitation"
      </menus.MenuItem>
      <menus.MenuItem disabled={not sight.hand.is_over()} on.click={await end_early(hand_id)}>
        if sight.hand.is_over() { "End the game" } else { "End the game (between hands)" }
      </menus.MenuItem>
    }
  </menus.Menu>
}

fn end_early(hand_id: HandId) {
  detail = "The chips stand as they are, and every habit is revealed."
  if await dialog.confirm("End the game now?", detail: detail, accept: "End it") {
    await Server.games.end_early(hand_id)
  }
}
