// One table.
import ../../src/tables
import ./layout { Shell }
import ./lobby { TableLobby }

view TableScreen(id: Text) at "/tables/{id}" in Shell {
  live lobby = await Server.tables.lobby(id)

  <title>{@lobby.name}</title>
  <main class="flow">
    <h1>{@lobby.name}</h1>
    <TableLobby lobby={@lobby}/>
  </main>
}
