// One table, which shows its game to those who are playing, and otherwise its lobby.
import ../../src/games
import ../../src/tables
import ./game/game_screen { GameScreen }
import ./layout { Shell }
import ./lobby { TableLobby }

view TableScreen(id: Text) at "/tables/{id}" in Shell {
  live lobby = await Server.tables.lobby(id)
  live latest = await Server.games.latest(id)

  <title>{@lobby.name}</title>
  if @latest is some(game) and not game.sight.is_over {
    <GameScreen lobby={@lobby} game={game}/>
  } else {
    <main class="flow">
      <h1>{@lobby.name}</h1>
      <TableLobby lobby={@lobby}/>
    </main>
  }
}
