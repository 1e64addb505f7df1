// A game that's under way.
import widgets/dialog
import ../../../share/moves { HandId }
import ../../../src/games { SeenGame }
import ../../../src/playing
import ../../../src/tables { Lobby }
import ./felt { Felt }
import ./notebook { Notebook }

pub view GameScreen(lobby: Lobby, game: SeenGame) {
  live sight = game.sight

  if @sight.hand.turn == @sight.me { <title>"Your turn · {lobby.name}"</title> }
  <main class="game">
    <header>
      <h1>{lobby.name}</h1>
      <p class="badge">"Hand {@sight.hand.number} of {@sight.length}"</p>
      <div class="row end">
        if not @sight.seats[@sight.me].is_away {
          <button class="ghost small" on.click={await Server.playing.set_away(game.hand_id, true)}>
            "Sit out"
          </button>
        }
        if lobby.is_mine and @sight.hand.is_over() { <EndButton hand_id={game.hand_id}/> }
      </div>
    </header>
    <Felt sight={@sight} hand_id={game.hand_id}/>
    <Notebook sight={@sight} hand_id={game.hand_id}/>
  </main>
}

view EndButton(hand_id: HandId) {
  <button
    class="ghost small"
    on.click={
      detail = "The chips stand as they are, and every habit is revealed."
      if await dialog.confirm("End the game now?", detail: detail, accept: "End it") {
        await Server.games.end_early(hand_id)
      }
    }
  >
    "End the game"
  </button>
}
