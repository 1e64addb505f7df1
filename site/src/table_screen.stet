// One table, which shows its game to those who are playing, and otherwise the results and the
// lobby.
import tab
import ../../src/games
import ../../src/tables
import ./game/game_screen { GameScreen }
import ./game/history { History }
import ./game/results { Results }
import ./layout { Shell }
import ./lobby { TableLobby }

view TableScreen(id: Text) at "/tables/{id}" in Shell {
  live lobby = await Server.tables.lobby(id)
  live latest = await Server.games.latest(id)

  // Following changes rests in a hidden tab, which is just when its title has to say "Your turn".
  task keep_title_fresh {
    run while not tab.visible

    loop {
      await sleep(10s)
      Server.refresh()
    }
  }

  <title>{@lobby.name}</title>
  if @latest is some(game) and not game.sight.is_over {
    <GameScreen key={game.hand_id.game_id} lobby={@lobby} game={game}/>
  } else {
    <main class="flow">
      <h1>{@lobby.name}</h1>
      if @latest is some(game) {
        <Results sight={game.sight}/>
        <details>
          <summary>"Hand by hand"</summary>
          <History sight={game.sight}/>
        </details>
        <h2>"Another game?"</h2>
      }
      <TableLobby lobby={@lobby}/>
    </main>
  }
}
