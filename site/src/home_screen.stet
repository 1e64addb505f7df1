// The first screen has a person's tables, and the ways to get another.
import ../../src/tables { ListedTable }
import ./layout { Field, Shell }

view HomeScreen() at "/" in Shell {
  live my_tables = await Server.tables.mine()

  <main class="flow">
    <h1>"Your tables"</h1>
    if @my_tables.is_empty() {
      <p class="empty">"You aren't at a table yet. Open one, or join a friend's."</p>
    }
    <ul class="table-list">
      for table in @my_tables { <TableCard table={table}/> }
    </ul>
    <form
      class="card"
      on.submit={
        _ = await Server.tables.open(form)
        form.reset()
      }
    >
      <h2>"Host a table"</h2>
      <Field label="Table name" name="name" placeholder="Friday night" required autocomplete="off"/>
      <button class="primary">"Open the table"</button>
    </form>
  </main>
}

view TableCard(table: ListedTable) {
  <li class="card">
    <h2>{table.name}</h2>
    <p>{table.players.join(", ")}</p>
  </li>
}
